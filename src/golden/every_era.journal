{"stamp":{"at":"2099-01-01T06:00:00Z","boot":"other","uptime_micros":0},"request":{"station":"shinagawa","action":{"register":"depot"},"parcels":[]}} 08d05066
{"stamp":{"at":"2099-01-01T06:00:00Z","boot":"other","uptime_micros":0},"request":{"station":"van-1","action":{"register":"van"},"parcels":[]}} 55594f16
{"stamp":{"at":"2099-01-01T06:00:00Z","boot":"other","uptime_micros":0},"request":{"station":"ota","action":{"register":"depot"},"parcels":[]}} 916721a2
{"stamp":{"at":"2099-01-01T06:00:00Z","boot":"other","uptime_micros":0},"request":{"station":"shinagawa","action":{"intake":[30,"cold"]},"parcels":["P1","P2","P3","P4","P5","P6","P7"]}} 94119232
{"stamp":{"at":"2099-01-01T06:01:00Z","boot":"other","uptime_micros":0},"request":{"station":"shinagawa","action":{"offer":["C7","van-1"]},"parcels":["P4","P5","P6","P7"]}} c6203669
{"stamp":{"at":"2099-01-01T06:02:00Z","boot":"other","uptime_micros":0},"request":{"station":"van-1","action":{"decline":[1,"damaged"]},"parcels":["P4"]}} f0bd5356
{"stamp":{"at":"2099-01-01T06:02:00Z","boot":"other","uptime_micros":0},"request":{"station":"van-1","action":{"decline_as":[1,"damaged"]},"parcels":["P5"]}} a7fa6e65
{"stamp":{"at":"2099-01-01T06:02:00Z","boot":"other","uptime_micros":0},"request":{"station":"van-1","action":{"decline_as":[1,"missing"]},"parcels":["P6","P7"]}} 9f58f152
{"stamp":{"at":"2099-01-01T06:03:00Z","boot":"other","uptime_micros":0},"request":{"station":"shinagawa","action":{"move":"warm"},"parcels":["P6","P7"]}} b0b23947
{"stamp":{"at":"2099-01-01T06:05:00Z","boot":"other","uptime_micros":0},"request":{"station":"ota","action":"report_found","parcels":["P1"]}} b7bf8950
{"stamp":{"at":"2099-01-01T06:05:00Z","boot":"other","uptime_micros":0},"request":{"station":"ota","action":{"report_found_in":"warm"},"parcels":["P2"]}} 3b642530
{"stamp":{"at":"2099-01-01T06:05:00Z","boot":"other","uptime_micros":0},"request":{"station":"ota","action":{"find_in":"warm"},"parcels":["P3","P7"]}} b896dbc4
{"stamp":{"at":"2099-01-01T06:05:00Z","boot":"other","uptime_micros":0},"request":{"station":"ota","action":{"turn_up_in":"warm"},"parcels":["P6"]}} 9bf0714d
{"stamp":{"at":"2099-01-01T06:10:00Z","boot":"other","uptime_micros":0},"request":{"station":"lab","action":{"register":"inspection"},"parcels":[]}} 3624c56c
