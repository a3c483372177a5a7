{"moves":[{"tick":0,"command":"jump"},{"tick":9,"command":"left"},{"tick":19,"command":"right"},{"tick":22,"command":"left"},{"tick":23,"command":"jump"},{"tick":90,"command":"right"},{"tick":234,"command":"jump"},{"tick":244,"command":"right"},{"tick":301,"command":"jump"},{"tick":321,"command":"up"},{"tick":351,"command":"left"},{"tick":364,"command":"jump"},{"tick":384,"command":"up"},{"tick":394,"command":"down"},{"tick":398,"command":"up"},{"tick":418,"command":"right"},{"tick":458,"command":"down"},{"tick":476,"command":"left"},{"tick":497,"command":"jump"},{"tick":523,"command":"up"},{"tick":541,"command":"right"},{"tick":594,"command":"down"},{"tick":614,"command":"left"},{"tick":642,"command":"jump"},{"tick":790,"command":"jump"},{"tick":822,"command":"up"},{"tick":852,"command":"right"}]}