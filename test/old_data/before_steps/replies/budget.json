{"clocks":[{"kind":"pendulum","bias":{"least":895,"most":1455},"rate":{"least":457,"most":1577},"suggested_trim":-1017,"holdover":{"earliest":229670600,"latest":229671622},"is_suspect":false,"error":{"least":8,"most":257},"safe_margin":257},{"kind":"quartz","bias":{"least":-597,"most":3},"rate":{"least":-929,"most":271},"suggested_trim":329,"holdover":{"earliest":229670859,"latest":229671933},"is_suspect":false,"error":{"least":-2563,"most":-2305},"safe_margin":2563},{"kind":"chronometer","bias":{"least":-892,"most":-432},"rate":{"least":-1042,"most":-122},"suggested_trim":582,"holdover":{"earliest":229671091,"latest":229671920},"is_suspect":false,"error":{"least":824,"most":1048},"safe_margin":1048}]}