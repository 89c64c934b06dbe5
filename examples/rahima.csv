2027-01-02T00:00:00+06:00,11.90,0.00,0.00
2027-01-02T00:30:00+06:00,11.90,0.00,0.00
2027-01-02T01:00:00+06:00,11.90,0.00,0.00
2027-01-02T01:30:00+06:00,11.90,0.00,0.00
2027-01-02T02:00:00+06:00,11.90,0.00,0.00
2027-01-02T02:30:00+06:00,11.90,0.00,0.00
2027-01-02T03:00:00+06:00,11.90,0.00,0.00
2027-01-02T03:30:00+06:00,11.90,0.00,0.00
2027-01-02T04:00:00+06:00,11.90,0.00,0.00
2027-01-02T04:30:00+06:00,11.90,0.00,0.00
2027-01-02T05:00:00+06:00,11.90,0.00,0.00
2027-01-02T05:30:00+06:00,11.90,0.00,0.00
2027-01-02T06:00:00+06:00,11.90,0.00,0.00
2027-01-02T06:30:00+06:00,11.90,0.00,0.00
2027-01-02T07:00:00+06:00,11.90,0.00,0.00
2027-01-02T07:30:00+06:00,12.50,0.39,0.00
2027-01-02T08:00:00+06:00,12.70,0.77,0.00
2027-01-02T08:30:00+06:00,12.90,1.13,0.00
2027-01-02T09:00:00+06:00,13.10,1.47,0.00
2027-01-02T09:30:00+06:00,13.30,1.77,0.00
2027-01-02T10:00:00+06:00,13.50,2.02,0.00
2027-01-02T10:30:00+06:00,13.70,2.23,0.00
2027-01-02T11:00:00+06:00,13.90,2.38,0.00
2027-01-02T11:30:00+06:00,14.30,1.20,0.00
2027-01-02T12:00:00+06:00,14.30,0.95,0.00
2027-01-02T12:30:00+06:00,14.30,0.70,0.00
2027-01-02T13:00:00+06:00,14.30,0.45,0.00
2027-01-02T13:30:00+06:00,13.60,0.20,0.00
2027-01-02T14:00:00+06:00,13.60,0.20,0.00
2027-01-02T14:30:00+06:00,13.60,0.20,0.00
2027-01-02T15:00:00+06:00,13.60,0.20,0.00
2027-01-02T15:30:00+06:00,13.60,0.20,0.00
2027-01-02T16:00:00+06:00,13.60,0.20,0.00
2027-01-02T16:30:00+06:00,13.60,0.20,0.00
2027-01-02T17:00:00+06:00,12.90,0.00,0.00
2027-01-02T17:30:00+06:00,12.90,0.00,0.00
2027-01-02T18:00:00+06:00,12.50,0.00,2.10
2027-01-02T18:30:00+06:00,12.35,0.00,2.10
2027-01-02T19:00:00+06:00,12.20,0.00,2.10
2027-01-02T19:30:00+06:00,11.95,0.00,2.10
2027-01-02T20:00:00+06:00,11.55,0.00,2.10
2027-01-02T20:30:00+06:00,11.90,0.00,0.00
2027-01-02T21:00:00+06:00,11.90,0.00,0.00
2027-01-02T21:30:00+06:00,11.90,0.00,0.00
2027-01-02T22:00:00+06:00,11.90,0.00,0.00
2027-01-02T22:30:00+06:00,11.90,0.00,0.00
2027-01-02T23:00:00+06:00,11.90,0.00,0.00
2027-01-02T23:30:00+06:00,11.90,0.00,0.00
2027-01-04T00:00:00+06:00,11.90,0.00,0.00
2027-01-04T00:30:00+06:00,11.90,0.00,0.00
2027-01-04T01:00:00+06:00,11.90,0.00,0.00
2027-01-04T01:30:00+06:00,11.90,0.00,0.00
2027-01-04T02:00:00+06:00,11.90,0.00,0.00
2027-01-04T02:30:00+06:00,11.90,0.00,0.00
2027-01-04T03:00:00+06:00,11.90,0.00,0.00
2027-01-04T03:30:00+06:00,11.90,0.00,0.00
2027-01-04T04:00:00+06:00,11.90,0.00,0.00
2027-01-04T04:30:00+06:00,11.90,0.00,0.00
2027-01-04T05:00:00+06:00,11.90,0.00,0.00
2027-01-04T05:30:00+06:00,11.90,0.00,0.00
2027-01-04T06:00:00+06:00,11.90,0.00,0.00
2027-01-04T06:30:00+06:00,11.90,0.00,0.00
2027-01-04T07:00:00+06:00,11.90,0.00,0.00
2027-01-04T07:30:00+06:00,12.50,0.35,0.00
2027-01-04T08:00:00+06:00,12.70,0.70,0.00
2027-01-04T08:30:00+06:00,12.90,1.02,0.00
2027-01-04T09:00:00+06:00,13.10,1.32,0.00
2027-01-04T09:30:00+06:00,13.30,1.59,0.00
2027-01-04T10:00:00+06:00,13.50,1.82,0.00
2027-01-04T10:30:00+06:00,13.70,2.00,0.00
2027-01-04T11:00:00+06:00,13.90,2.14,0.00
2027-01-04T11:30:00+06:00,14.30,1.20,0.00
2027-01-04T12:00:00+06:00,14.30,0.95,0.00
2027-01-04T12:30:00+06:00,14.30,0.70,0.00
2027-01-04T13:00:00+06:00,14.30,0.45,0.00
2027-01-04T13:30:00+06:00,13.60,0.20,0.00
2027-01-04T14:00:00+06:00,13.60,0.20,0.00
2027-01-04T14:30:00+06:00,13.60,0.20,0.00
2027-01-04T15:00:00+06:00,13.60,0.20,0.00
2027-01-04T15:30:00+06:00,13.60,0.20,0.00
2027-01-04T16:00:00+06:00,13.60,0.20,0.00
2027-01-04T16:30:00+06:00,13.60,0.20,0.00
2027-01-04T17:00:00+06:00,12.90,0.00,0.00
2027-01-04T17:30:00+06:00,12.90,0.00,0.00
2027-01-04T18:00:00+06:00,12.50,0.00,2.10
2027-01-04T18:30:00+06:00,12.30,0.00,2.10
2027-01-04T19:00:00+06:00,12.00,0.00,2.10
2027-01-04T19:30:00+06:00,11.58,0.00,2.10
2027-01-04T20:00:00+06:00,11.90,0.00,0.00
2027-01-04T20:30:00+06:00,11.90,0.00,0.00
2027-01-04T21:00:00+06:00,11.90,0.00,0.00
2027-01-04T21:30:00+06:00,11.90,0.00,0.00
2027-01-04T22:00:00+06:00,11.90,0.00,0.00
2027-01-04T22:30:00+06:00,11.90,0.00,0.00
2027-01-04T23:00:00+06:00,11.90,0.00,0.00
2027-01-04T23:30:00+06:00,11.90,0.00,0.00
