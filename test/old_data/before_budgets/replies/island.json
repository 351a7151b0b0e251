{"game":"0668a13e0934b02a884d4fd210b44490","name":"ann","day":4,"score":30,"forecast":21,"clocks":[{"kind":"pendulum","face":401816997,"age":3,"correction":0,"trim":0,"suggested_correction":-2265},{"kind":"quartz","face":401812436,"age":3,"correction":0,"trim":300,"suggested_correction":2296},{"kind":"chronometer","face":401815337,"age":3,"correction":0,"trim":0,"suggested_correction":-605}],"claim":{"clock":"quartz","margin":5000},"readings_left":3,"readings":[{"from":"gannet","round_trip":76,"said":{"earliest":401814684,"latest":401814704},"range":{"earliest":401814684,"latest":401814780}},{"from":"petrel","round_trip":133,"said":{"earliest":401814673,"latest":401814693},"range":{"earliest":401814673,"latest":401814826}},{"from":"albatross","round_trip":308,"said":{"earliest":401814582,"latest":401814602},"range":{"earliest":401814582,"latest":401814910}}],"agreement":{"asked":3,"votes":3,"best":{"earliest":401814684,"latest":401814780},"places":[{"earliest":401814684,"latest":401814780}],"majority":{"earliest":401814673,"latest":401814826},"outvoted":[]}}