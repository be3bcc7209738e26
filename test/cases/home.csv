name,latitude,longitude,height
Home Hill,-42,146.1,100
North Tor,-41.92907,146.11677,700
"<b>Tom & ""Jerry""</b>",-41.94924,146.07523,500
east Knob,-42.00549,146.18417,400
Tall Spire,-42.08072,146.10947,1600
Low Dome,-42.08072,146.09053,500
Far Cap,-41.84406,146.2207,1500
