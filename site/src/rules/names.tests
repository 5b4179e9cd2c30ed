expect read_name("\u{a0} Åse \t Lie ") == "Åse Lie"
expect read_name("Åse\u{a0}Marie \u{3000}Lie") == "Åse Marie Lie"
expect read_name("  ") is none
expect read_name("a".repeat(121)) is none

// A byte order mark doesn't show, but inside a name it's read as a space. README.md has this limit.
expect read_name("\u{feff}Å\u{feff}se") == "Å se"
