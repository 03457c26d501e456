title Along the rim
spout on_rim at -10 100 drips 1/s
spout inside at 9.9 100 drips 2/s
bucket cup at 0 60 holds 3 pours right
bucket pail at 20 30 holds 3 pours right
