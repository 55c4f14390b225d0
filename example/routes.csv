route,lat,lon
Ruhango,-2.074,29.790
Ruhango,-2.110,29.772
Ruhango,-2.150,29.790
Kamonyi,-2.074,29.790
Kamonyi,-2.050,29.830
Kamonyi,-2.075,29.862
Kinazi,-2.074,29.790
Kinazi,-2.098,29.760
Kinazi,-2.104,29.815
