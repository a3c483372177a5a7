{"moves":[{"tick":0,"command":"right"},{"tick":23,"command":"jump"},{"tick":162,"command":"left"},{"tick":181,"command":"up"},{"tick":216,"command":"left"},{"tick":335,"command":"right"},{"tick":459,"command":"down"},{"tick":482,"command":"right"},{"tick":496,"command":"left"},{"tick":608,"command":"down"},{"tick":629,"command":"right"},{"tick":650,"command":"jump"},{"tick":650,"command":"right"},{"tick":784,"command":"jump"},{"tick":784,"command":"right"},{"tick":821,"command":"up"},{"tick":840,"command":"left"},{"tick":926,"command":"jump"},{"tick":973,"command":"down"},{"tick":991,"command":"right"},{"tick":1001,"command":"jump"},{"tick":1001,"command":"right"},{"tick":1056,"command":"up"},{"tick":1073,"command":"left"},{"tick":1093,"command":"jump"},{"tick":1123,"command":"left"},{"tick":1140,"command":"jump"},{"tick":1169,"command":"right"},{"tick":1182,"command":"down"}]}