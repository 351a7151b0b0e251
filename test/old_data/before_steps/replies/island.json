{"game":"0668a13e0934b02a884d4fd210b44490","name":"ann","day":2,"score":10,"forecast":22,"clocks":[{"kind":"pendulum","face":229671445,"age":1,"correction":0,"trim":0,"suggested_correction":-6},{"kind":"quartz","face":229668447,"age":1,"correction":600,"trim":0,"suggested_correction":2992},{"kind":"chronometer","face":229672448,"age":1,"correction":0,"trim":0,"suggested_correction":-1009}],"claim":{"clock":"quartz","margin":5000},"readings_left":5,"readings":[{"from":"gannet","round_trip":89,"said":{"earliest":229671385,"latest":229671405},"range":{"earliest":229671385,"latest":229671494}}],"agreement":{"asked":1,"votes":1,"best":{"earliest":229671385,"latest":229671494},"places":[{"earliest":229671385,"latest":229671494}],"majority":{"earliest":229671385,"latest":229671494},"outvoted":[]}}