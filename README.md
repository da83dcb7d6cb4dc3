# branchline

A library for C that simulates calls, teller traffic and backups sharing a branch office's connection.
