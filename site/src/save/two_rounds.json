{"seed":1,"moves":[
{"throw":[0,{"aim":20,"power":70,"tilt":0}]},
{"throw":[0,{"aim":0,"power":6,"tilt":0}]},
{"trade":[0,9]},
{"throw":[9,{"aim":6,"power":90,"tilt":0}]},
{"throw":[9,{"aim":-6,"power":40,"tilt":0}]},
{"trade":[9,15]},
{"throw":[15,{"aim":0,"power":80,"tilt":0}]},
{"throw":[15,{"aim":0,"power":12,"tilt":0}]},
{"trade":[15,10]},
{"throw":[10,{"aim":-6,"power":100,"tilt":0}]},
{"throw":[10,{"aim":-6,"power":80,"tilt":0}]},
{"throw":[10,{"aim":0,"power":12,"tilt":0}]},
{"trade":[10,11]},
{"throw":[11,{"aim":6,"power":80,"tilt":0}]},
{"throw":[11,{"aim":6,"power":40,"tilt":0}]},
{"throw":[11,{"aim":0,"power":3,"tilt":0}]},
{"trade":[11,6]},
{"throw":[6,{"aim":-20,"power":100,"tilt":0}]},
{"throw":[6,{"aim":0,"power":70,"tilt":0}]},
{"throw":[6,{"aim":0,"power":3,"tilt":0}]},
{"trade":[6,7]},
{"throw":[7,{"aim":0,"power":90,"tilt":0}]},
{"throw":[7,{"aim":0,"power":9,"tilt":0}]},
{"trade":[7,3]},
{"throw":[3,{"aim":6,"power":70,"tilt":0}]},
{"throw":[3,{"aim":6,"power":18,"tilt":0}]},
{"trade":[3,9]},
{"throw":[9,{"aim":6,"power":100,"tilt":0}]},
{"throw":[9,{"aim":-20,"power":90,"tilt":0}]},
{"throw":[9,{"aim":6,"power":80,"tilt":0}]},
{"throw":[9,{"aim":-6,"power":27,"tilt":0}]},
{"trade":[9,13]},
{"throw":[1,{"aim":0,"power":55,"tilt":10}]},
{"throw":[13,{"aim":-6,"power":30,"tilt":0}]},
{"throw":[13,{"aim":0,"power":3,"tilt":0}]},
{"trade":[13,9]},
{"throw":[1,{"aim":0,"power":55,"tilt":10}]},
{"throw":[9,{"aim":6,"power":100,"tilt":0}]},
{"throw":[9,{"aim":-6,"power":27,"tilt":0}]},
{"throw":[9,{"aim":0,"power":3,"tilt":0}]},
{"trade":[9,10]},
{"throw":[1,{"aim":0,"power":55,"tilt":10}]},
{"throw":[10,{"aim":0,"power":50,"tilt":0}]},
{"throw":[10,{"aim":0,"power":3,"tilt":0}]},
{"trade":[10,13]},
{"throw":[1,{"aim":0,"power":55,"tilt":10}]},
{"throw":[13,{"aim":6,"power":100,"tilt":0}]},
{"throw":[13,{"aim":-6,"power":40,"tilt":0}]},
{"throw":[13,{"aim":0,"power":15,"tilt":0}]},
{"trade":[13,12]},
{"throw":[1,{"aim":0,"power":55,"tilt":10}]},
{"throw":[12,{"aim":20,"power":40,"tilt":0}]},
{"throw":[12,{"aim":0,"power":3,"tilt":0}]},
{"trade":[12,10]},
{"throw":[1,{"aim":0,"power":55,"tilt":10}]},
{"throw":[10,{"aim":-20,"power":100,"tilt":0}]},
{"throw":[10,{"aim":6,"power":40,"tilt":0}]},
{"throw":[10,{"aim":0,"power":3,"tilt":0}]},
{"trade":[10,7]},
{"throw":[1,{"aim":0,"power":55,"tilt":10}]},
{"throw":[7,{"aim":-6,"power":100,"tilt":0}]},
{"throw":[7,{"aim":6,"power":24,"tilt":0}]},
{"trade":[7,5]},
{"throw":[1,{"aim":0,"power":55,"tilt":10}]},
{"throw":[5,{"aim":20,"power":50,"tilt":0}]},
{"throw":[5,{"aim":6,"power":12,"tilt":0}]},
{"trade":[5,6]},
{"throw":[1,{"aim":0,"power":55,"tilt":10}]},
{"throw":[6,{"aim":-6,"power":100,"tilt":0}]},
{"throw":[6,{"aim":20,"power":80,"tilt":0}]},
{"throw":[6,{"aim":6,"power":70,"tilt":0}]},
{"throw":[6,{"aim":0,"power":9,"tilt":0}]},
{"trade":[6,12]}
]}
