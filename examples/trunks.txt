30 pieces wanted: 5 finished, 25 assigned. 10 canceled.

Canceled pieces
Holder   Last stage   Pieces
Achieng  (unstarted)       3
Kamau    (unstarted)       2
Otieno   (unstarted)       5

Pieces to hand over
From    To       Last stage  Status     Pieces
Otieno  Achieng  rivet       to finish       3
Otieno  Kamau    cut         to finish       3
Otieno  Achieng  cut         to finish       1

Sheets to hand over
From     To       Sheets
Achieng  Kamau         4
Achieng  (store)       2
Otieno   (store)       9

Sheet accounts
Member   Issued  Received  Used  To use  Transferred  Returned  Charged
Achieng      32         0    16      10            4         2        0
Kamau        16         4     8      12            0         0        0
Otieno       24         0    14       0            0         9        1

Earnings and debt today, in KSh
Member     Earned   Advance  Sheet charge  Pay due      Debt
Achieng  2,240.00  2,000.00          0.00   240.00      0.00
Kamau    1,200.00  1,500.00          0.00     0.00    300.00
Otieno   1,220.00  2,500.00        650.00     0.00  1,930.00

When the assigned work is done, in KSh
Member   Pieces to finish   To earn  Total earnings  Debt left
Achieng                12  3,580.00        5,820.00       0.00
Kamau                  13  3,760.00        4,960.00       0.00
Otieno                  0      0.00        1,220.00   1,930.00
