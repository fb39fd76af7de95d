{"mountain":1,"moves":[
{"head":0,"throw":{"kind":"light","tilt":30,"burst":50}},
{"head":6,"throw":{"kind":"light","tilt":-60,"burst":25}},
{"head":18,"throw":{"kind":"light","tilt":60,"burst":25}},
{"head":38,"throw":{"kind":"heavy","tilt":-60,"burst":100}},
{"head":67,"throw":{"kind":"light","tilt":60,"burst":25}},
{"head":91,"throw":{"kind":"light","tilt":-60,"burst":25}},
{"head":115,"throw":{"kind":"light","tilt":-30,"burst":25}},
{"head":134,"throw":{"kind":"heavy","tilt":-60,"burst":25}},
{"head":144,"throw":{"kind":"heavy","tilt":30,"burst":50}},
{"head":144,"throw":{"kind":"heavy","tilt":0,"burst":75}},
{"head":144,"throw":{"kind":"heavy","tilt":30,"burst":100}},
{"head":184,"throw":{"kind":"light","tilt":30,"burst":100}},
{"head":189,"throw":{"kind":"heavy","tilt":-30,"burst":100}},
{"head":194,"throw":{"kind":"heavy","tilt":-60,"burst":25}},
{"head":207,"throw":{"kind":"heavy","tilt":-60,"burst":100}},
{"head":216,"throw":{"kind":"heavy","tilt":-30,"burst":50}},
{"head":220,"throw":{"kind":"light","tilt":60,"burst":100}},
{"head":237,"throw":{"kind":"light","tilt":30,"burst":25}},
{"head":253,"throw":{"kind":"light","tilt":-30,"burst":50}},
{"head":271,"throw":{"kind":"light","tilt":90,"burst":100}},
{"head":280,"throw":{"kind":"light","tilt":52,"burst":24}},
{"head":262,"throw":{"kind":"heavy","tilt":149,"burst":55}},
{"head":340,"throw":{"kind":"light","tilt":-115,"burst":86}},
{"head":369,"throw":{"kind":"heavy","tilt":-18,"burst":26}},
{"head":398,"throw":{"kind":"light","tilt":79,"burst":57}},
{"head":438,"throw":{"kind":"heavy","tilt":176,"burst":88}},
{"head":490,"throw":{"kind":"light","tilt":-88,"burst":28}},
{"head":530,"throw":{"kind":"heavy","tilt":9,"burst":59}},
{"head":596,"throw":{"kind":"light","tilt":106,"burst":90}}
]}
