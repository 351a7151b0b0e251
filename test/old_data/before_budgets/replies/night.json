{"night":3,"true_time":324931702,"islands":[{"name":"albatross","claim":{"clock":"maser","margin":10},"range":{"earliest":324931688,"latest":324931708},"is_hit":true,"points":834,"clocks":[{"kind":"maser","error":-4,"rate":-4}]},{"name":"ann","claim":{"clock":"quartz","margin":5000},"range":{"earliest":324924435,"latest":324934435},"is_hit":true,"points":10,"clocks":[{"kind":"pendulum","error":1287,"rate":896},{"kind":"quartz","error":-2267,"rate":-25},{"kind":"chronometer","error":746,"rate":-431}]},{"name":"gannet","claim":{"clock":"maser","margin":10},"range":{"earliest":324931697,"latest":324931717},"is_hit":true,"points":834,"clocks":[{"kind":"maser","error":5,"rate":-4}]},{"name":"petrel","claim":{"clock":"maser","margin":10},"range":{"earliest":324931690,"latest":324931710},"is_hit":true,"points":834,"clocks":[{"kind":"maser","error":-2,"rate":0}]}]}