{"type":"assignment","consumer":"c1","partition":"orders-0","from":"2027-01-07T10:00:00Z","until":"2027-01-07T10:00:08Z"}
{"type":"send","message":"m1","producer":"p1","key":"ann","started":"2027-01-07T10:00:01Z","ended":"2027-01-07T10:00:01.020Z","answer":"accepted"}
{"type":"send","message":"m2","producer":"p1","key":"ann","started":"2027-01-07T10:00:02Z","ended":"2027-01-07T10:00:02.015Z","answer":"accepted"}
{"type":"send","message":"m3","producer":"p1","key":"bob","started":"2027-01-07T10:00:03Z","ended":"2027-01-07T10:00:03.012Z","answer":"accepted"}
{"type":"send","message":"m4","producer":"p1","key":"bob","started":"2027-01-07T10:00:04Z","ended":"2027-01-07T10:00:09Z","answer":"unknown"}
{"type":"delivery","message":"m2","consumer":"c1","partition":"orders-0","at":"2027-01-07T10:00:05Z"}
{"type":"assignment","consumer":"c2","partition":"orders-0","from":"2027-01-07T10:00:08Z"}
{"type":"delivery","message":"m1","consumer":"c2","partition":"orders-0","at":"2027-01-07T10:00:10Z"}
{"type":"ack","message":"m1","consumer":"c2","started":"2027-01-07T10:00:11Z","ended":"2027-01-07T10:00:11.010Z","answer":"accepted"}
{"type":"delivery","message":"m2","consumer":"c2","partition":"orders-0","at":"2027-01-07T10:00:12Z"}
{"type":"ack","message":"m2","consumer":"c2","started":"2027-01-07T10:00:13Z","ended":"2027-01-07T10:00:13.010Z","answer":"accepted"}
{"type":"send","message":"m5","producer":"p1","key":"cy","started":"2027-01-07T10:00:55Z","ended":"2027-01-07T10:00:55.018Z","answer":"accepted"}
