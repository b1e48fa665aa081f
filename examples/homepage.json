{
  "slots": [
    { "name": "Banner", "width": 960, "lines": 1, "font": "bold 26" },
    { "name": "Phone card", "width": 343, "lines": 2, "font": "bold 18" },
    { "name": "Sidebar", "width": 150, "lines": 3, "font": "bold 14" }
  ],
  "fonts": {
    "bold 26": {
      " ": 10, "!": 12, "\"": 14, "#": 22, "$": 19, "%": 27, "&": 23, "'": 8, "(": 12, ")": 12,
      "*": 14, "+": 22, ",": 10, "-": 11, ".": 10, "/": 10, "0": 19, "1": 19, "2": 19, "3": 19,
      "4": 19, "5": 19, "6": 19, "7": 19, "8": 19, "9": 19, ":": 11, ";": 11, "<": 22, "=": 22,
      ">": 22, "?": 16, "@": 26, "A": 21, "B": 20, "C": 20, "D": 22, "E": 18, "F": 18, "G": 22,
      "H": 22, "I": 10, "J": 10, "K": 21, "L": 17, "M": 26, "N": 22, "O": 23, "P": 20, "Q": 23,
      "R": 21, "S": 19, "T": 18, "U": 22, "V": 21, "W": 29, "X": 21, "Y": 19, "Z": 19, "[": 12,
      "\\": 10, "]": 12, "^": 22, "_": 13, "`": 13, "a": 18, "b": 19, "c": 16, "d": 19, "e": 18,
      "f": 12, "g": 19, "h": 19, "i": 9, "j": 9, "k": 18, "l": 9, "m": 28, "n": 19, "o": 18,
      "p": 19, "q": 19, "r": 13, "s": 16, "t": 13, "u": 19, "v": 17, "w": 25, "x": 17, "y": 17,
      "z": 16, "{": 19, "|": 10, "}": 19, "~": 22, "\u00a0": 10, "£": 19, "€": 19, "‘": 10, "’": 10,
      "“": 18, "”": 18, "–": 13, "—": 26, "…": 26, "°": 13, "à": 18, "á": 18, "â": 18, "ä": 18,
      "å": 18, "ç": 16, "è": 18, "é": 18, "ê": 18, "ë": 18, "í": 9, "î": 9, "ï": 9, "ñ": 19,
      "ó": 18, "ô": 18, "ö": 18, "ø": 18, "ú": 19, "ü": 19, "ß": 19, "Á": 21, "Å": 21, "Ç": 20,
      "É": 18, "Ö": 23, "Ø": 23, "Ü": 22
    },
    "bold 18": {
      " ": 7, "!": 9, "\"": 10, "#": 16, "$": 13, "%": 19, "&": 16, "'": 6, "(": 9, ")": 9,
      "*": 10, "+": 16, ",": 7, "-": 8, ".": 7, "/": 7, "0": 13, "1": 13, "2": 13, "3": 13,
      "4": 13, "5": 13, "6": 13, "7": 13, "8": 13, "9": 13, ":": 8, ";": 8, "<": 16, "=": 16,
      ">": 16, "?": 11, "@": 18, "A": 14, "B": 14, "C": 14, "D": 15, "E": 13, "F": 13, "G": 15,
      "H": 16, "I": 7, "J": 7, "K": 14, "L": 12, "M": 18, "N": 16, "O": 16, "P": 14, "Q": 16,
      "R": 14, "S": 13, "T": 13, "U": 15, "V": 14, "W": 20, "X": 14, "Y": 14, "Z": 14, "[": 9,
      "\\": 7, "]": 9, "^": 16, "_": 9, "`": 9, "a": 13, "b": 13, "c": 11, "d": 13, "e": 13,
      "f": 8, "g": 13, "h": 13, "i": 7, "j": 7, "k": 12, "l": 7, "m": 19, "n": 13, "o": 13,
      "p": 13, "q": 13, "r": 9, "s": 11, "t": 9, "u": 13, "v": 12, "w": 17, "x": 12, "y": 12,
      "z": 11, "{": 13, "|": 7, "}": 13, "~": 16, "\u00a0": 7, "£": 13, "€": 13, "‘": 7, "’": 7,
      "“": 12, "”": 12, "–": 9, "—": 18, "…": 18, "°": 9, "à": 13, "á": 13, "â": 13, "ä": 13,
      "å": 13, "ç": 11, "è": 13, "é": 13, "ê": 13, "ë": 13, "í": 7, "î": 7, "ï": 7, "ñ": 13,
      "ó": 13, "ô": 13, "ö": 13, "ø": 13, "ú": 13, "ü": 13, "ß": 13, "Á": 14, "Å": 14, "Ç": 14,
      "É": 13, "Ö": 16, "Ø": 16, "Ü": 15
    },
    "bold 14": {
      " ": 5, "!": 7, "\"": 8, "#": 12, "$": 10, "%": 15, "&": 13, "'": 5, "(": 7, ")": 7,
      "*": 8, "+": 12, ",": 6, "-": 6, ".": 6, "/": 6, "0": 10, "1": 10, "2": 10, "3": 10,
      "4": 10, "5": 10, "6": 10, "7": 10, "8": 10, "9": 10, ":": 6, ";": 6, "<": 12, "=": 12,
      ">": 12, "?": 9, "@": 14, "A": 11, "B": 11, "C": 11, "D": 12, "E": 10, "F": 10, "G": 12,
      "H": 12, "I": 6, "J": 6, "K": 11, "L": 9, "M": 14, "N": 12, "O": 12, "P": 11, "Q": 12,
      "R": 11, "S": 11, "T": 10, "U": 12, "V": 11, "W": 16, "X": 11, "Y": 11, "Z": 11, "[": 7,
      "\\": 6, "]": 7, "^": 12, "_": 7, "`": 7, "a": 10, "b": 11, "c": 9, "d": 11, "e": 10,
      "f": 7, "g": 11, "h": 10, "i": 5, "j": 5, "k": 10, "l": 5, "m": 15, "n": 10, "o": 10,
      "p": 11, "q": 11, "r": 7, "s": 9, "t": 7, "u": 10, "v": 10, "w": 13, "x": 10, "y": 10,
      "z": 9, "{": 10, "|": 6, "}": 10, "~": 12, "\u00a0": 5, "£": 10, "€": 10, "‘": 6, "’": 6,
      "“": 10, "”": 10, "–": 7, "—": 14, "…": 14, "°": 7, "à": 10, "á": 10, "â": 10, "ä": 10,
      "å": 10, "ç": 9, "è": 10, "é": 10, "ê": 10, "ë": 10, "í": 5, "î": 5, "ï": 5, "ñ": 10,
      "ó": 10, "ô": 10, "ö": 10, "ø": 10, "ú": 10, "ü": 10, "ß": 11, "Á": 11, "Å": 11, "Ç": 11,
      "É": 10, "Ö": 12, "Ø": 12, "Ü": 12
    }
  }
}
