{"mountain":9999,"moves":[
{"head":0,"throw":{"kind":"light","tilt":0,"burst":40}},
{"head":5,"throw":{"kind":"light","tilt":0,"burst":40}},
{"head":15,"throw":{"kind":"light","tilt":0,"burst":40}},
{"head":38,"throw":{"kind":"light","tilt":0,"burst":40}},
{"head":57,"throw":{"kind":"light","tilt":0,"burst":40}},
{"head":83,"throw":{"kind":"light","tilt":0,"burst":40}},
{"head":95,"throw":{"kind":"light","tilt":0,"burst":40}},
{"head":118,"throw":{"kind":"light","tilt":0,"burst":40}},
{"head":146,"throw":{"kind":"light","tilt":0,"burst":40}},
{"head":163,"throw":{"kind":"light","tilt":0,"burst":40}},
{"head":191,"throw":{"kind":"light","tilt":0,"burst":40}},
{"head":219,"throw":{"kind":"light","tilt":0,"burst":40}},
{"head":226,"throw":{"kind":"light","tilt":0,"burst":40}},
null,
null,
null,
null
]}
