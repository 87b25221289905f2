.crest, .portrait { flex: none }
