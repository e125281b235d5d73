{"truck": "T1", "at": "2027-01-08T07:00:00Z", "position": {"latitude": 44.950021, "longitude": -93.249959}}
{"truck": "T2", "at": "2027-01-08T07:00:05Z", "position": {"latitude": 44.950004, "longitude": -93.250075}}
{"truck": "T1", "at": "2027-01-08T07:00:10Z", "position": {"latitude": 44.950016, "longitude": -93.249457}}
{"truck": "T1", "at": "2027-01-08T07:00:15Z", "lift": 1}
{"truck": "T2", "at": "2027-01-08T07:00:15Z", "position": {"latitude": 44.950628, "longitude": -93.25004}}
{"truck": "T1", "at": "2027-01-08T07:00:20Z", "position": {"latitude": 44.950018, "longitude": -93.249369}}
{"truck": "T2", "at": "2027-01-08T07:00:25Z", "position": {"latitude": 44.951262, "longitude": -93.250027}}
{"truck": "T1", "at": "2027-01-08T07:00:30Z", "position": {"latitude": 44.94996, "longitude": -93.24863}}
{"truck": "T1", "at": "2027-01-08T07:00:35Z", "lift": 2}
{"truck": "T2", "at": "2027-01-08T07:00:35Z", "position": {"latitude": 44.951313, "longitude": -93.249121}}
{"truck": "T1", "at": "2027-01-08T07:00:40Z", "position": {"latitude": 44.949968, "longitude": -93.248725}}
{"truck": "T1", "at": "2027-01-08T07:00:35Z", "lift": 2}
{"truck": "T1", "at": "2027-01-08T07:00:50Z", "position": {"latitude": 44.950217, "longitude": -93.248144}}
{"truck": "T1", "at": "2027-01-08T07:01:00Z", "position": {"latitude": 44.950918, "longitude": -93.24808}}
{"truck": "T1", "at": "2027-01-08T07:01:10Z", "position": {"latitude": 44.951449, "longitude": -93.247553}}
{"truck": "T1", "at": "2027-01-08T07:01:20Z", "position": {"latitude": 44.951277, "longitude": -93.247023}}
{"truck": "T1", "at": "2027-01-08T07:01:40Z", "lift": 3}
{"truck": "T1", "at": "2027-01-08T07:02:20Z", "position": {"latitude": 44.950422, "longitude": -93.246175}}
{"truck": "T1", "at": "2027-01-08T07:02:30Z", "position": {"latitude": 44.950059, "longitude": -93.246792}}
{"truck": "T1", "at": "2027-01-08T07:02:38Z", "lift": 4}
{"truck": "T1", "at": "2027-01-08T07:02:40Z", "position": {"latitude": 44.949912, "longitude": -93.247346}}
{"truck": "T1", "at": "2027-01-08T07:02:50Z", "position": {"latitude": 44.949987, "longitude": -93.247947}}
{"truck": "T1", "at": "2027-01-08T07:03:10Z", "position": {"latitude": 44.950012, "longitude": -93.247991}}
{"truck": "T2", "at": "2027-01-08T07:03:25Z", "position": {"latitude": 44.949989, "longitude": -93.247002}}
{"truck": "T2", "at": "2027-01-08T07:03:35Z", "position": {"latitude": 44.949968, "longitude": -93.246182}}
