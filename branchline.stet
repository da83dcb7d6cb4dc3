// Simulates calls and transfers that share a branch office's connection, one packet at a time.
