.clock { font-size: .9rem }
