Courtyard shishi-odoshi

What lies below, and the time to fall there:
spout tap                   cup (0.212 s), then great_copper_trough (0.441 s), then the basin (0.554 s)
spout side                  ladle (0.212 s), then the basin (0.554 s)
lip of cup                  pail (0.229 s), then great_copper_trough (0.370 s), then the basin (0.499 s)
lip of ladle                pail (0.229 s), then the basin (0.499 s)
lip of pail                 great_copper_trough (0.242 s), then the basin (0.413 s)
lip of great_copper_trough  the basin (0.268 s)

Tips in the first 2 h, timed in seconds:
    tips    spills   is back  bucket               drops
 232.771   233.171   233.971  cup                   1000
 277.669   278.069   278.869  ladle                  800
 466.492   466.892   467.692  cup                   1000
 556.166   556.566   557.366  ladle                  800
 556.795   557.495   558.895  pail                  3000
 700.212   700.612   701.412  cup                   1000
 834.663   835.063   835.863  ladle                  800
 933.933   934.333   935.133  cup                   1000
1113.160  1113.560  1114.360  ladle                  800
1113.789  1114.489  1115.889  pail                  3000
1167.654  1168.054  1168.854  cup                   1000
1391.658  1392.058  1392.858  ladle                  800
1401.375  1401.775  1402.575  cup                   1000
1635.096  1635.496  1636.296  cup                   1000
1635.725  1636.425  1637.825  pail                  3000
1670.155  1670.555  1671.355  ladle                  800
1868.817  1869.217  1870.017  cup                   1000
1948.652  1949.052  1949.852  ladle                  800
2102.538  2102.938  2103.738  cup                   1000
2103.167  2103.867  2105.267  pail                  3000
2103.308  2104.308  2106.308  great_copper_trough  10000
2227.149  2227.549  2228.349  ladle                  800
2336.259  2336.659  2337.459  cup                   1000
2505.646  2506.046  2506.846  ladle                  800
2569.980  2570.380  2571.180  cup                   1000
2570.609  2571.309  2572.709  pail                  3000
2784.143  2784.543  2785.343  ladle                  800
2803.701  2804.101  2804.901  cup                   1000
3037.422  3037.822  3038.622  cup                   1000
3062.640  3063.040  3063.840  ladle                  800
3063.269  3063.969  3065.369  pail                  3000
3271.143  3271.543  3272.343  cup                   1000
3341.137  3341.537  3342.337  ladle                  800
3504.864  3505.264  3506.064  cup                   1000
3619.634  3620.034  3620.834  ladle                  800
3620.263  3620.963  3622.363  pail                  3000
3738.585  3738.985  3739.785  cup                   1000
3898.132  3898.532  3899.332  ladle                  800
3972.306  3972.706  3973.506  cup                   1000
4176.629  4177.029  4177.829  ladle                  800
4177.258  4177.958  4179.358  pail                  3000
4178.200  4179.200  4181.200  great_copper_trough  10000
4206.026  4206.426  4207.226  cup                   1000
4439.747  4440.147  4440.947  cup                   1000
4455.126  4455.526  4456.326  ladle                  800
4673.468  4673.868  4674.668  cup                   1000
4674.097  4674.797  4676.197  pail                  3000
4733.623  4734.023  4734.823  ladle                  800
4907.189  4907.589  4908.389  cup                   1000
5012.120  5012.520  5013.320  ladle                  800
5140.910  5141.310  5142.110  cup                   1000
5141.539  5142.239  5143.639  pail                  3000
5290.617  5291.017  5291.817  ladle                  800
5374.631  5375.031  5375.831  cup                   1000
5569.114  5569.514  5570.314  ladle                  800
5608.352  5608.752  5609.552  cup                   1000
5608.981  5609.681  5611.081  pail                  3000
5609.923  5610.923  5612.923  great_copper_trough  10000
5842.073  5842.473  5843.273  cup                   1000
5847.611  5848.011  5848.811  ladle                  800
6075.794  6076.194  6076.994  cup                   1000
6126.108  6126.508  6127.308  ladle                  800
6126.737  6127.437  6128.837  pail                  3000
6309.515  6309.915  6310.715  cup                   1000
6404.606  6405.006  6405.806  ladle                  800
6543.236  6543.636  6544.436  cup                   1000
6683.103  6683.503  6684.303  ladle                  800
6683.732  6684.432  6685.832  pail                  3000
6776.957  6777.357  6778.157  cup                   1000
6961.600  6962.000  6962.800  ladle                  800
7010.678  7011.078  7011.878  cup                   1000
Drops so far: 51720 dripped = 10323 in buckets + 2 in the air + 41395 in the basin.

No cycle: the whole state doesn't recur in the first 24 h.

Totals in the first 2 h:
bucket               tips  drops missed
cup                    30           150
ladle                  25            75
pail                   13          8200
great_copper_trough     3          7120

Rhythm in the first 24 h, timed in seconds:
bucket               first tip  shortest gap  mean gap  longest gap
cup                    232.771       233.720   233.721      233.721
ladle                  277.669       278.497   278.497      278.498
pail                   556.795       467.441   508.920      556.995
great_copper_trough   2103.308      1431.723  1702.840     2103.489

With 55 waits skipped, this plays in 6 min 5.94 s.
