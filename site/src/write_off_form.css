.picked { max-height: 30vh; overflow-y: auto }
