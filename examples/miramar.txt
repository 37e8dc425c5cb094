HOTEL MIRAMAR - NET RATES 2027
Per room per night, in EUR

Room type       Low             Mid             High            New Year
                7 Jan - 31 Mar  1 Apr - 30 Jun  1 Jul - 31 Aug  20 Dec - 6 Jan
                                1 Sep - 31 Oct
------------------------------------------------------------------------------
Single          70              85              110             120
Double          95              120             160*  ---------->
Twin            "               "               "               "
Family (a)      130 ------------>               210*†
Junior suite  }                 200           }                 closed
Suite         } 180             240           } 320             450

*   13-15 Jul: 190; 31 Dec: 260
†   15-18 Jul: 250
(a) Breakfast included
