expect key_of(" ann  lee ") == key_of("Ann Lee")
expect key_of("Ann\u{a0}\tLee\u{3000}") == key_of("Ann Lee")
expect key_of("ÉLODIE WEISS") == key_of("e\u{301}lodie Weiß")

expect key_of("AnnLee") != key_of("Ann Lee")
expect key_of("Élodie") != key_of("Elodie")
expect key_of("\u{410}nn") != key_of("Ann")   // a Cyrillic A
expect key_of("\u{ff21}nn") != key_of("Ann")  // a wide A
