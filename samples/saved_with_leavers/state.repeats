’#!>	ШЪюпњlД+љzш*•–Гўь’_њ(ў†jH9$#