// A bucket has the same color in the sculpture and in the score.

const metals: List<Text> = ["#e8955c", "#e9c46a", "#7fd1ae", "#e5838f", "#b9a7ea", "#c5d86d"]

pub fn bucket_color(index: Size) -> Str { metals[index % metals.size] }
