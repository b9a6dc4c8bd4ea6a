
1605136515 12786 22 2 6909
