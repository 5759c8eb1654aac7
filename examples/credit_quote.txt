Year  Product    Seats        List   Increased    Standard   Discount         Net  Margin    Proceeds
1     crm           20   24,000.00   24,000.00   24,000.00   8,000.00   16,000.00    0.00   16,000.00
1     analytics     10    4,000.00    4,000.00    4,000.00     400.00    3,600.00    0.00    3,600.00
1     support             5,040.00    5,040.00    5,040.00      40.00    5,000.00    0.00    5,000.00
1     Total              33,040.00   33,040.00   33,040.00   8,440.00   24,600.00    0.00   24,600.00

2     crm           50   60,000.00   63,000.00   63,000.00  11,600.00   51,400.00    0.00   51,400.00
2     analytics     10    4,000.00    4,120.00    4,120.00       0.00    4,120.00    0.00    4,120.00
2     support            11,520.00   12,081.60   12,081.60   2,088.00    9,993.60    0.00    9,993.60
2     Total              75,520.00   79,201.60   79,201.60  13,688.00   65,513.60    0.00   65,513.60

3     crm           80   96,000.00  105,840.00  105,840.00       0.00  105,840.00    0.00  105,840.00
3     analytics     10    4,000.00    4,243.60    4,243.60       0.00    4,243.60    0.00    4,243.60
3     support            18,000.00   19,815.05   19,815.05       0.00   19,815.05    0.00   19,815.05
3     Total             118,000.00  129,898.65  129,898.65       0.00  129,898.65    0.00  129,898.65

All   Total             226,560.00  242,140.25  242,140.25  22,128.00  220,012.25    0.00  220,012.25

Concession                            Amount  Approval
signing credit                     20,000.00  rep
(passed on to dependent products)   2,128.00

Combined discount: 9.75% (20,000.00 off 205,203.60 discountable). Approval: rep.
