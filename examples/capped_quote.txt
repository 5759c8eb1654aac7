Year  Product  Seats       List  Increased   Standard  Discount        Net     Margin   Proceeds
1     crm         20  24,000.00  24,000.00  24,000.00      0.00  24,000.00   4,320.00  19,680.00
1     support          5,000.00   5,000.00   5,000.00      0.00   5,000.00     250.00   4,750.00
1     Total           29,000.00  29,000.00  29,000.00      0.00  29,000.00   4,570.00  24,430.00

2     crm         20  24,000.00  25,200.00  25,200.00    480.00  24,720.00   3,708.00  21,012.00
2     support          5,000.00   5,000.00   5,000.00      0.00   5,000.00     250.00   4,750.00
2     Total           29,000.00  30,200.00  30,200.00    480.00  29,720.00   3,958.00  25,762.00

3     crm         20  24,000.00  26,460.00  26,460.00    998.40  25,461.60   3,819.24  21,642.36
3     support          5,000.00   5,000.00   5,000.00      0.00   5,000.00     250.00   4,750.00
3     Total           29,000.00  31,460.00  31,460.00    998.40  30,461.60   4,069.24  26,392.36

All   Total           87,000.00  90,660.00  90,660.00  1,478.40  89,181.60  12,597.24  76,584.36

Concession                          Amount  Approval
price protection                  1,478.40  rep
deal registration (extra margin)    720.00  rep

Combined discount: 2.91% (1,478.40 off 75,660.00 discountable, plus 720.00 extra margin). Approval: rep.
