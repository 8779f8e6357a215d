time,door,side,tag,rssi
2027-01-07T08:00:00.000Z,main,inside,S1,-60
2027-01-07T08:00:00.300Z,main,inside,T1,-60
2027-01-07T08:00:00.400Z,main,inside,S1,-49
2027-01-07T08:00:00.500Z,main,inside,S3,-54
2027-01-07T08:00:00.700Z,main,inside,T1,-49
2027-01-07T08:00:00.800Z,main,inside,S1,-55
2027-01-07T08:00:00.900Z,main,outside,S3,-72
2027-01-07T08:00:01.100Z,main,inside,T1,-55
2027-01-07T08:00:01.200Z,main,outside,S1,-54
2027-01-07T08:00:01.300Z,main,inside,S3,-55
2027-01-07T08:00:01.500Z,main,outside,T1,-54
2027-01-07T08:00:01.600Z,main,outside,S1,-48
2027-01-07T08:00:01.700Z,main,inside,S3,-53
2027-01-07T08:00:01.900Z,main,outside,T1,-48
2027-01-07T08:00:02.000Z,main,outside,S1,-61
2027-01-07T08:00:02.100Z,main,outside,S3,-73
2027-01-07T08:00:02.300Z,main,outside,T1,-61
2027-01-07T08:00:02.500Z,main,inside,S3,-54
2027-01-07T08:00:10.000Z,main,inside,S2,-61
2027-01-07T08:00:10.400Z,main,inside,S2,-50
2027-01-07T08:00:10.800Z,main,inside,S2,-56
2027-01-07T08:00:11.200Z,main,outside,S2,-55
2027-01-07T08:00:11.600Z,main,outside,S2,-49
2027-01-07T08:00:12.000Z,main,outside,S2,-56
2027-01-07T08:00:12.400Z,main,inside,S2,-55
2027-01-07T08:00:12.800Z,main,inside,S2,-50
2027-01-07T08:00:13.200Z,main,inside,S2,-53
2027-01-07T08:00:13.600Z,main,inside,S2,-61
2027-01-07T09:00:00.000Z,main,inside,S1,-60
2027-01-07T09:00:00.400Z,main,inside,S1,-49
2027-01-07T09:00:00.800Z,main,inside,S1,-55
2027-01-07T09:00:01.200Z,main,outside,S1,-54
2027-01-07T09:00:01.600Z,main,outside,S1,-48
2027-01-07T09:00:02.000Z,main,outside,S1,-61
