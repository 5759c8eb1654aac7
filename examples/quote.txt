Year  Product     Seats        List   Increased    Standard   Discount         Net     Margin    Proceeds
1     crm            80   96,000.00   96,000.00   96,000.00  12,680.00   83,320.00  12,498.00   70,822.00
1     analytics      20    8,000.00    8,000.00    8,000.00     640.00    7,360.00   1,104.00    6,256.00
1     onboarding      1   15,000.00   15,000.00   15,000.00       0.00   15,000.00   2,250.00   12,750.00
1     support             18,720.00   18,720.00   18,720.00   2,397.60   16,322.40     816.12   15,506.28
1     Total              137,720.00  137,720.00  137,720.00  15,717.60  122,002.40  16,668.12  105,334.28

2     crm           150  180,000.00  189,000.00  173,250.00  13,860.00  159,390.00  23,908.50  135,481.50
2     analytics      40   16,000.00   16,480.00   16,480.00   1,318.40   15,161.60   2,274.24   12,887.36
2     onboarding      0        0.00        0.00        0.00       0.00        0.00       0.00        0.00
2     support             35,280.00   36,986.40   34,151.40   2,732.11   31,419.29   1,570.96   29,848.33
2     Total              231,280.00  242,466.40  223,881.40  17,910.51  205,970.89  27,753.70  178,217.19

3     crm           260  312,000.00  343,980.00  286,650.00  22,932.00  263,718.00  39,557.70  224,160.30
3     analytics      60   24,000.00   25,461.60   25,461.60   2,036.92   23,424.68   3,513.70   19,910.98
3     onboarding      0        0.00        0.00        0.00       0.00        0.00       0.00        0.00
3     support             60,480.00   66,499.49   56,180.09   4,494.41   51,685.68   2,584.28   49,101.40
3     Total              396,480.00  435,941.09  368,291.69  29,463.33  338,828.36  45,655.68  293,172.68

All   Total              765,480.00  816,127.49  729,893.09  63,091.44  666,801.65  90,077.50  576,724.15

Concession                            Amount  Approval
competitive                        48,467.32  rep
signing credit                      5,000.00  rep
(passed on to dependent products)   9,624.12

Combined discount: 8.83% (53,467.32 off 605,841.60 discountable). Approval: rep.
