{"event":"crossing","cartload":1,"time":"2027-01-07T08:00:01.500Z","door":"main","direction":"exit","tag":"S1","type":"sheet","missed_return":false}
{"event":"crossing","cartload":1,"time":"2027-01-07T08:00:01.750Z","door":"main","direction":"exit","tag":"T1","type":"towel","missed_return":false}
{"event":"cartload","cartload":1,"start":"2027-01-07T08:00:01.500Z","end":"2027-01-07T08:00:01.750Z","door":"main","direction":"exit","items":2,"counts":{"sheet":1,"towel":1}}
{"event":"crossing","cartload":2,"time":"2027-01-07T09:00:01.500Z","door":"main","direction":"exit","tag":"S1","type":"sheet","missed_return":true}
{"event":"cartload","cartload":2,"start":"2027-01-07T09:00:01.500Z","end":"2027-01-07T09:00:01.500Z","door":"main","direction":"exit","items":1,"counts":{"sheet":1}}
