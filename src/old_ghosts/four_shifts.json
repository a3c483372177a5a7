{"stet_version":2,"day":[{"tick":0,"command":"down"},{"tick":19,"command":"right"},{"tick":29,"command":"jump"},{"tick":84,"command":"up"},{"tick":101,"command":"left"},{"tick":121,"command":"jump"},{"tick":168,"command":"jump"},{"tick":197,"command":"right"},{"tick":210,"command":"down"},{"tick":240,"command":"right"},{"tick":244,"command":"jump"},{"tick":268,"command":"jump"},{"tick":294,"command":"up"},{"tick":314,"command":"right"},{"tick":327,"command":"jump"},{"tick":362,"command":"down"},{"tick":380,"command":"left"},{"tick":427,"command":"jump"},{"tick":444,"command":"up"},{"tick":463,"command":"right"},{"tick":483,"command":"jump"},{"tick":621,"command":"left"},{"tick":640,"command":"up"},{"tick":675,"command":"left"},{"tick":790,"command":"right"},{"tick":910,"command":"down"},{"tick":933,"command":"right"}],"night":[{"tick":0,"command":"right"},{"tick":113,"command":"down"},{"tick":160,"command":"right"},{"tick":289,"command":"left"},{"tick":520,"command":"down"},{"tick":541,"command":"right"},{"tick":560,"command":"jump"},{"tick":662,"command":"up"},{"tick":681,"command":"left"},{"tick":716,"command":"jump"},{"tick":791,"command":"down"},{"tick":791,"command":"jump"},{"tick":804,"command":"jump"},{"tick":817,"command":"jump"},{"tick":830,"command":"jump"},{"tick":843,"command":"jump"},{"tick":856,"command":"right"},{"tick":892,"command":"left"},{"tick":1002,"command":"down"},{"tick":1022,"command":"right"},{"tick":1036,"command":"jump"},{"tick":1125,"command":"jump"},{"tick":1152,"command":"up"},{"tick":1170,"command":"left"},{"tick":1226,"command":"jump"},{"tick":1267,"command":"jump"},{"tick":1299,"command":"right"},{"tick":1311,"command":"down"}],"countdown":[{"tick":0,"command":"down"},{"tick":19,"command":"right"},{"tick":29,"command":"jump"},{"tick":84,"command":"up"},{"tick":101,"command":"left"},{"tick":121,"command":"jump"},{"tick":205,"command":"right"},{"tick":205,"command":"jump"},{"tick":229,"command":"jump"},{"tick":255,"command":"up"},{"tick":275,"command":"left"},{"tick":290,"command":"jump"},{"tick":319,"command":"right"},{"tick":324,"command":"jump"},{"tick":376,"command":"jump"},{"tick":411,"command":"down"},{"tick":429,"command":"left"},{"tick":476,"command":"jump"},{"tick":493,"command":"up"},{"tick":512,"command":"right"},{"tick":532,"command":"jump"},{"tick":643,"command":"up"},{"tick":679,"command":"left"},{"tick":792,"command":"right"},{"tick":910,"command":"down"},{"tick":933,"command":"right"},{"tick":1037,"command":"up"},{"tick":1073,"command":"left"},{"tick":1182,"command":"right"}],"fussy_guests":[{"tick":0,"command":"left"},{"tick":13,"command":"jump"},{"tick":42,"command":"right"},{"tick":55,"command":"down"},{"tick":84,"command":"right"},{"tick":88,"command":"jump"},{"tick":112,"command":"jump"},{"tick":138,"command":"up"},{"tick":158,"command":"right"},{"tick":171,"command":"jump"},{"tick":249,"command":"up"},{"tick":283,"command":"left"},{"tick":442,"command":"left"},{"tick":535,"command":"right"},{"tick":574,"command":"right"},{"tick":666,"command":"jump"},{"tick":738,"command":"down"},{"tick":759,"command":"left"},{"tick":857,"command":"jump"},{"tick":884,"command":"up"},{"tick":906,"command":"right"},{"tick":1009,"command":"down"},{"tick":1033,"command":"right"},{"tick":1166,"command":"left"}]}