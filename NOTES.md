# Notes

## Open questions about the spec
- **Is the basin part of "the entire state"?** Its count only grows, so nothing would ever recur if
  it were. Here the state is every spout's forming drop, every bucket's water and swing, and every
  drop in the air. The basin's count and the clock are left out, since neither affects what happens
  next.
- **Where does a missed drip go?** Here it falls on, to the next bucket under it or to the basin.
- **What if a spill is more than the bucket below has room for?** Here that bucket takes what fills
  it and tips, and the rest misses it.

## Rules that must always hold
1. Every drop that has dripped is in a bucket, in the air or in the basin. None is lost or made up.
2. A bucket tips when it reaches its capacity, and at no other time.
3. A bucket catches nothing from when it tips until it has swung back.
4. Water falls straight down, and meets just the buckets that are under it, highest first.
5. A cycle is reported only when the entire state has really recurred.
6. The log and the animation show what the water did, at the times that it did it.
