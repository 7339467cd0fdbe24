time,turbine,word
2024-03-01T06:00:00Z,T01,0x001
2024-03-01T06:00:00Z,T02,0x001
2024-03-01T06:04:00Z,T02,0x003
2024-03-01T06:04:05Z,T02,0x001
2024-03-01T06:04:20Z,T02,0x003
2024-03-01T06:04:25Z,T02,0x001
2024-03-01T06:04:40Z,T02,0x003
2024-03-01T06:04:45Z,T02,0x001
2024-03-01T06:10:00Z,T01,0x270
2024-03-01T06:10:00Z,T02,0x270
2024-03-01T06:12:00Z,T01,0x2f0
2024-03-01T06:18:00Z,T01,0x280
2024-03-01T06:18:00Z,T02,0x200
2024-03-01T06:19:00Z,T02,0x001
2024-03-01T06:30:00Z,T01,0x001
2024-03-01T06:45:00Z,T01,0x001
2024-03-01T06:55:00Z,T02,0x340
2024-03-01T07:00:00Z,T01,0x001
2024-03-01T07:00:00Z,T02,0x340
