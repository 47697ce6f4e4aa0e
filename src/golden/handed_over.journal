{"stamp":{"at":"2099-01-01T06:00:00Z","boot":"other","uptime_micros":0},"request":{"station":"shinagawa","action":{"register":"depot"},"parcels":[]}} 08d05066
{"stamp":{"at":"2099-01-01T06:00:00Z","boot":"other","uptime_micros":0},"request":{"station":"van-1","action":{"register":"van"},"parcels":[]}} 55594f16
{"stamp":{"at":"2099-01-01T06:00:00Z","boot":"other","uptime_micros":0},"request":{"station":"ota","action":{"register":"depot"},"parcels":[]}} 916721a2
{"stamp":{"at":"2099-01-01T06:00:00Z","boot":"other","uptime_micros":0},"request":{"station":"shinagawa","action":{"intake":[30,"cold"]},"parcels":["P1","P2","P3","P4","P5"]}} 99d32cbf
{"stamp":{"at":"2099-01-01T06:10:00Z","boot":"other","uptime_micros":600000000},"request":{"station":"shinagawa","action":{"offer":["C7","van-1"]},"parcels":["P1","P2","P3","P4","P5"]}} 15898cb0
{"stamp":{"at":"2099-01-01T06:50:00Z","boot":"other","uptime_micros":3000000000},"request":{"station":"van-1","action":{"accept":[1,"cold"]},"parcels":["P1","P2","P4","P5"]}} 37823039
{"stamp":{"at":"2099-01-01T06:51:00Z","boot":"other","uptime_micros":3060000000},"request":{"station":"shinagawa","action":{"cancel":1},"parcels":["P3"]}} 36d13a89
{"stamp":{"at":"2099-01-01T06:52:00Z","boot":"other","uptime_micros":3120000000},"request":{"station":"van-1","action":"deliver","parcels":["P4"]}} 17c74f90
{"stamp":{"at":"2099-01-01T06:53:00Z","boot":"other","uptime_micros":3180000000},"request":{"station":"lab","action":{"register":"inspection"},"parcels":[]}} b1f30063
