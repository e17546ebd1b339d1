{"name":"Cerro Vizcacha","plant":{"parts":[{"id":0,"name":"Grid feed"},{"id":1,"name":"Transfer switch"},{"id":2,"name":"Diesel generator"},{"id":3,"name":"Dome UPS"},{"id":4,"name":"Main shutter motor"},{"id":5,"name":"Auxiliary shutter motor"},{"id":6,"name":"Portable shutter winch"},{"id":7,"name":"Dome PLC"},{"id":8,"name":"Summit network"},{"id":9,"name":"Wired pendant"},{"id":11,"name":"Instrument UPS"},{"id":12,"name":"Cryocooler A"},{"id":13,"name":"Glycol chiller"},{"id":14,"name":"Cryocooler B"},{"id":15,"name":"Nitrogen dewar"},{"id":16,"name":"Ion pump"},{"id":17,"name":"Turbo pump"},{"id":19,"name":"Weather mast"},{"id":20,"name":"Roof rain sensor"},{"id":21,"name":"Handheld weather meter"},{"id":23,"name":"Oil pump 1"},{"id":24,"name":"Oil pump 2"},{"id":25,"name":"Oil accumulator"},{"id":26,"name":"Control computer"},{"id":27,"name":"Hand paddle"},{"id":28,"name":"Engineering laptop"},{"id":30,"name":"Fibre to the valley"},{"id":31,"name":"VHF repeater"},{"id":32,"name":"Mobile phone mast"},{"id":33,"name":"Satellite phone"},{"id":35,"name":"Control room heater"}],"functions":[{"id":10,"name":"Close the dome","required":1,"needs":[{"name":"Power","ways":[{"role":"main","parts":[0,1],"note":""},{"role":"backup","parts":[2,1],"note":"Starts by itself in 20 s"},{"role":"backup","parts":[3],"note":"Holds enough for two closings"}]},{"name":"Drive","ways":[{"role":"main","parts":[4],"note":""},{"role":"backup","parts":[5],"note":"Key switch on the catwalk"},{"role":"spare","parts":[6],"note":"In the dome store, 15 min to rig"}]},{"name":"Command","ways":[{"role":"main","parts":[7,8],"note":""},{"role":"backup","parts":[9],"note":"Hangs by the dome door"}]}]},{"id":18,"name":"Keep the camera cold","required":1,"needs":[{"name":"Power","ways":[{"role":"main","parts":[0,1],"note":""},{"role":"backup","parts":[2,1],"note":"Starts by itself in 20 s"},{"role":"backup","parts":[11],"note":"Lasts 40 min"}]},{"name":"Cooling","ways":[{"role":"main","parts":[12,13],"note":""},{"role":"backup","parts":[14,13],"note":"Switch over at the rack"},{"role":"spare","parts":[15],"note":"Fill by hand every 6 hours"}]},{"name":"Vacuum","ways":[{"role":"main","parts":[16],"note":""},{"role":"spare","parts":[17],"note":"On the cart in the clean room"}]}]},{"id":22,"name":"Watch the weather","required":1,"needs":[{"name":"Rain","ways":[{"role":"main","parts":[19,8],"note":""},{"role":"backup","parts":[20],"note":"Sounds the control room buzzer"}]},{"name":"Wind","ways":[{"role":"main","parts":[19,8],"note":""},{"role":"spare","parts":[21],"note":"In the control room drawer"}]}]},{"id":29,"name":"Park the telescope","required":1,"needs":[{"name":"Bearing oil","ways":[{"role":"main","parts":[23],"note":""},{"role":"backup","parts":[24],"note":"Changes over by itself"},{"role":"backup","parts":[25],"note":"Floats the mount for one slew"}]},{"name":"Control","ways":[{"role":"main","parts":[26,8],"note":""},{"role":"backup","parts":[27],"note":"Plug in at the north pier"},{"role":"spare","parts":[28],"note":"Serial cable in its bag"}]}]},{"id":34,"name":"Call for help","required":2,"needs":[{"name":"A line out","ways":[{"role":"main","parts":[30,8],"note":""},{"role":"backup","parts":[31],"note":"Channel 3 reaches the gatehouse"},{"role":"backup","parts":[32],"note":"Best from the car park"},{"role":"spare","parts":[33],"note":"In the first aid cabinet"}]}]}],"next_id":36},"logbook":{"defects":[{"report":{"ticket":"D-081","title":"Shaft seal is weeping oil","part":24,"date":20844},"plan":"deferred","deferrals":[{"made":20844,"until":20858,"reason":"Seal kit on order"},{"made":20858,"until":20871,"reason":"Wrong seal kit delivered"},{"made":20871,"until":20878,"reason":"Seal kit held in customs"}],"extensions":2},{"report":{"ticket":"D-097","title":"Motor trips on overload","part":5,"date":20866},"plan":"deferred","deferrals":[{"made":20866,"until":20887,"reason":"Being rewound in La Serena"}],"extensions":0},{"report":{"ticket":"D-102","title":"Antenna bent by high wind","part":31,"date":20872},"plan":"deferred","deferrals":[{"made":20872,"until":20890,"reason":"Needs a climber and a calm day"}],"extensions":0},{"report":{"ticket":"D-105","title":"Starter motor won't engage","part":2,"date":20874},"plan":"deferred","deferrals":[{"made":20874,"until":20883,"reason":"Contractor booked"}],"extensions":0},{"report":{"ticket":"D-108","title":"Cable chewed through by a vizcacha","part":20,"date":20876},"plan":"deferred","measure":{"what":"Night assistant checks outside every 20 minutes","relies_on":[21],"until":20881},"deferrals":[{"made":20876,"until":20881,"reason":"Night assistant checks outside every 20 minutes"}],"extensions":0},{"report":{"ticket":"D-111","title":"Winch cable is frayed","part":6,"date":20878},"plan":"undecided","deferrals":[],"extensions":0},{"report":{"ticket":"D-112","title":"Dewar has lost its vacuum","part":15,"date":20878},"plan":"undecided","deferrals":[],"extensions":0},{"report":{"ticket":"D-113","title":"Battery won't hold a charge","part":33,"date":20878},"plan":"undecided","deferrals":[],"extensions":0},{"report":{"ticket":"D-114","title":"Laptop won't boot","part":28,"date":20878},"plan":"undecided","deferrals":[],"extensions":0},{"report":{"ticket":"D-115","title":"Heater fan rattles","part":35,"date":20878},"plan":"undecided","deferrals":[],"extensions":0}]},"is_example":true,"days_skipped":0}