mother,father,status
G2-19,G2-06,made
G2-06,G1-07,made
G1-19,G2-04,failed
G1-21,G2-19,failed
G1-18,G1-16,wanted
G1-05,G2-06,barred
