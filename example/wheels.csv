name,code
Mesh 18,8Jx18 ET38
Mesh 19,8.5Jx19 ET35
Mesh 19 wide,10Jx19 ET35
Turbine 20,8.5Jx20 ET35
Turbine 20 wide,9Jx20 ET42
Turbine 20 rear,10.5Jx20 ET38
Deep dish 20,9Jx20 ET20
Blade 21,9Jx21 ET37
Blade 21 rear,10.5Jx21 ET40
Steel 15,15x8 ET-19
Steel 16,16x8 ET-12
Beadlock 17,17x8.5 ET-10
