# Commentary That Keeps Score

A cricket commentary editor for the terminal.
