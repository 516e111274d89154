Plan found. The tour ends Tue 2027-03-30 10:40 +02:00.

From                         To                           Length  Cont.   Day   Week  2 weeks  Owed  Activity
Fri 2027-03-26 12:00 +00:00  Sat 2027-03-27 06:30 +00:00   18:30   0:00  0:00  11:30    11:30  0:00  daily rest at London, repays debt 1
Sat 2027-03-27 06:30 +00:00  Sat 2027-03-27 07:00 +00:00    0:30   0:00  0:00  11:30    11:30  0:00  work at London
Sat 2027-03-27 07:00 +00:00  Sat 2027-03-27 08:40 +00:00    1:40   1:40  1:40  13:10    13:10  0:00  drive London to Folkestone
Sat 2027-03-27 08:40 +00:00  Sat 2027-03-27 09:00 +00:00    0:20   1:40  1:40  13:10    13:10  0:00  break (part 1 of 2) at Folkestone
Sat 2027-03-27 09:00 +00:00  Sat 2027-03-27 10:35 +01:00    0:35   2:15  2:15  13:45    13:45  0:00  drive Folkestone to Calais
Sat 2027-03-27 10:35 +01:00  Sat 2027-03-27 12:25 +01:00    1:50   4:05  4:05  15:35    15:35  0:00  drive Calais to Saint-Quentin
Sat 2027-03-27 12:25 +01:00  Sat 2027-03-27 12:55 +01:00    0:30   0:00  4:05  15:35    15:35  0:00  break (part 2 of 2) at Saint-Quentin
Sat 2027-03-27 12:55 +01:00  Sat 2027-03-27 15:15 +01:00    2:20   2:20  6:25  17:55    17:55  0:00  drive Saint-Quentin to Troyes
Sat 2027-03-27 15:15 +01:00  Sun 2027-03-28 05:25 +02:00   13:10   0:00  0:00  17:55    17:55  0:00  daily rest at Troyes
Sun 2027-03-28 05:25 +02:00  Sun 2027-03-28 07:25 +02:00    2:00   2:00  2:00  19:55    19:55  0:00  drive Troyes to Dijon
Sun 2027-03-28 07:25 +02:00  Sun 2027-03-28 07:45 +02:00    0:20   2:00  2:00  19:55    19:55  0:00  work at Dijon
Sun 2027-03-28 07:45 +02:00  Sun 2027-03-28 08:00 +02:00    0:15   2:00  2:00  19:55    19:55  0:00  break (part 1 of 2) at Dijon
Sun 2027-03-28 08:00 +02:00  Sun 2027-03-28 10:30 +02:00    2:30   4:30  4:30  22:25    22:25  0:00  drive Dijon to Bourg-en-Bresse
Sun 2027-03-28 10:30 +02:00  Sun 2027-03-28 11:00 +02:00    0:30   0:00  4:30  22:25    22:25  0:00  break (part 2 of 2) at Bourg-en-Bresse
Sun 2027-03-28 11:00 +02:00  Sun 2027-03-28 13:30 +02:00    2:30   2:30  7:00  24:55    24:55  0:00  drive Bourg-en-Bresse to Chamonix
Sun 2027-03-28 13:30 +02:00  Sun 2027-03-28 13:45 +02:00    0:15   2:30  7:00  24:55    24:55  0:00  work at Chamonix
Sun 2027-03-28 13:45 +02:00  Tue 2027-03-30 07:00 +02:00   41:15   0:00  0:00   0:00    24:55  3:45  weekly rest (shortened to 41:15) at Chamonix, leaves debt 2
Tue 2027-03-30 07:00 +02:00  Tue 2027-03-30 10:20 +02:00    3:20   3:20  3:20   3:20    28:15  3:45  drive Chamonix to Milan
Tue 2027-03-30 10:20 +02:00  Tue 2027-03-30 10:40 +02:00    0:20   3:20  3:20   3:20    28:15  3:45  work at Milan

Debt  Length  Cause                        Deadline                     Status
1       2:00  history.debts[0]             Mon 2027-03-29 00:00 +01:00  repaid from Fri 2027-03-26 23:00 +00:00 to Sat 2027-03-27 01:00 +00:00
2       3:45  the weekly rest at Chamonix  Mon 2027-04-19 00:00 +01:00  still owed after the tour

The next daily rest, of 11:00, has to begin by Tue 2027-03-30 20:00 +02:00.
The next weekly rest, of 45:00, has to begin by Mon 2027-04-05 07:00 +02:00.
