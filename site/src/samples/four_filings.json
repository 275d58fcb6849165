{"day":{"date":"2027-03-02","cycle":"intraday_2","filings":[{"cycle":"timely","request":{"receipts":{"sage_basin":36744,"antelope":18219,"salt_dome":7572},"deliveries":[{"id":1,"route":{"source":"sage_basin","outlet":"lakeport"},"contract":"annual","priority":1,"quantity":18000},{"id":2,"route":{"source":"sage_basin","outlet":"fairview"},"contract":"annual","priority":1,"quantity":6000},{"id":3,"route":{"source":"sage_basin","outlet":"mesa_power"},"contract":"annual","priority":3,"quantity":7200},{"id":4,"route":{"source":"antelope","outlet":"elk_river"},"contract":"winter","priority":2,"quantity":12000},{"id":5,"route":{"source":"sage_basin","outlet":"glassworks"},"contract":"annual","priority":4,"quantity":4800},{"id":6,"route":{"source":"antelope","outlet":"fertilizer"},"contract":"winter","priority":5,"quantity":6000},{"id":7,"route":{"source":"salt_dome","outlet":"lakeport"},"contract":"peaking","priority":2,"quantity":7500}]},"flowed_before":[0,0,0,0,0,0,0]},{"cycle":"timely","request":{"receipts":{"sage_basin":40807,"antelope":18219,"salt_dome":7572},"deliveries":[{"id":1,"route":{"source":"sage_basin","outlet":"lakeport"},"contract":"annual","priority":1,"quantity":18000},{"id":2,"route":{"source":"sage_basin","outlet":"fairview"},"contract":"annual","priority":1,"quantity":10000},{"id":3,"route":{"source":"sage_basin","outlet":"mesa_power"},"contract":"annual","priority":3,"quantity":7200},{"id":4,"route":{"source":"antelope","outlet":"elk_river"},"contract":"winter","priority":2,"quantity":12000},{"id":5,"route":{"source":"sage_basin","outlet":"glassworks"},"contract":"annual","priority":4,"quantity":4800},{"id":6,"route":{"source":"antelope","outlet":"fertilizer"},"contract":"winter","priority":5,"quantity":6000},{"id":7,"route":{"source":"salt_dome","outlet":"lakeport"},"contract":"peaking","priority":2,"quantity":7500}]},"flowed_before":[0,0,0,0,0,0,0]},{"cycle":"intraday_1","request":{"receipts":{"sage_basin":39792,"antelope":18219,"salt_dome":7572},"deliveries":[{"id":1,"route":{"source":"sage_basin","outlet":"lakeport"},"contract":"annual","priority":1,"quantity":18000},{"id":2,"route":{"source":"sage_basin","outlet":"fairview"},"contract":"annual","priority":1,"quantity":9000},{"id":3,"route":{"source":"sage_basin","outlet":"mesa_power"},"contract":"annual","priority":3,"quantity":7200},{"id":4,"route":{"source":"antelope","outlet":"elk_river"},"contract":"winter","priority":2,"quantity":12000},{"id":5,"route":{"source":"sage_basin","outlet":"glassworks"},"contract":"annual","priority":4,"quantity":4800},{"id":6,"route":{"source":"antelope","outlet":"fertilizer"},"contract":"winter","priority":5,"quantity":6000},{"id":7,"route":{"source":"salt_dome","outlet":"lakeport"},"contract":"peaking","priority":2,"quantity":7500}]},"flowed_before":[3750,2084,1500,2500,1000,1250,1563]},{"cycle":"intraday_2","request":{"receipts":{"sage_basin":38776,"antelope":18219,"salt_dome":7572},"deliveries":[{"id":1,"route":{"source":"sage_basin","outlet":"lakeport"},"contract":"annual","priority":1,"quantity":18000},{"id":2,"route":{"source":"sage_basin","outlet":"fairview"},"contract":"annual","priority":1,"quantity":8000},{"id":3,"route":{"source":"sage_basin","outlet":"mesa_power"},"contract":"annual","priority":3,"quantity":7200},{"id":4,"route":{"source":"antelope","outlet":"elk_river"},"contract":"winter","priority":2,"quantity":12000},{"id":5,"route":{"source":"sage_basin","outlet":"glassworks"},"contract":"annual","priority":4,"quantity":4800},{"id":6,"route":{"source":"antelope","outlet":"fertilizer"},"contract":"winter","priority":5,"quantity":6000},{"id":7,"route":{"source":"salt_dome","outlet":"lakeport"},"contract":"peaking","priority":2,"quantity":7500}]},"flowed_before":[6750,3540,2700,4500,1800,2250,2813]}]},"draft":{"receipts":{"sage_basin":38776,"antelope":18219,"salt_dome":7572},"deliveries":[{"id":1,"route":{"source":"sage_basin","outlet":"lakeport"},"contract":"annual","priority":1,"quantity":18000},{"id":2,"route":{"source":"sage_basin","outlet":"fairview"},"contract":"annual","priority":1,"quantity":8000},{"id":3,"route":{"source":"sage_basin","outlet":"mesa_power"},"contract":"annual","priority":3,"quantity":7200},{"id":4,"route":{"source":"antelope","outlet":"elk_river"},"contract":"winter","priority":2,"quantity":12000},{"id":5,"route":{"source":"sage_basin","outlet":"glassworks"},"contract":"annual","priority":4,"quantity":4800},{"id":6,"route":{"source":"antelope","outlet":"fertilizer"},"contract":"winter","priority":5,"quantity":6000},{"id":7,"route":{"source":"salt_dome","outlet":"lakeport"},"contract":"peaking","priority":2,"quantity":7500}]},"next_id":8,"serial":0,"taken_back":0}