{
  "name": "A sample, not the official rules",
  "letters": [
    {"cyrillic": "а", "latin": ["a"]},
    {"cyrillic": "ә", "latin": ["ä"]},
    {"cyrillic": "б", "latin": ["b"]},
    {"cyrillic": "в", "latin": ["v"], "is_doubtful": true},
    {"cyrillic": "г", "latin": ["g"]},
    {"cyrillic": "ғ", "latin": ["ğ"]},
    {"cyrillic": "д", "latin": ["d"]},
    {"cyrillic": "е", "latin": ["e"]},
    {"cyrillic": "ё", "latin": ["io", "e"]},
    {"cyrillic": "ж", "latin": ["j"]},
    {"cyrillic": "з", "latin": ["z"]},
    {"cyrillic": "и", "latin": ["i"]},
    {"cyrillic": "й", "latin": ["i"]},
    {"cyrillic": "к", "latin": ["k"]},
    {"cyrillic": "қ", "latin": ["q"]},
    {"cyrillic": "л", "latin": ["l"]},
    {"cyrillic": "м", "latin": ["m"]},
    {"cyrillic": "н", "latin": ["n"]},
    {"cyrillic": "ң", "latin": ["ñ"]},
    {"cyrillic": "о", "latin": ["o"]},
    {"cyrillic": "ө", "latin": ["ö"]},
    {"cyrillic": "п", "latin": ["p"]},
    {"cyrillic": "р", "latin": ["r"]},
    {"cyrillic": "с", "latin": ["s"]},
    {"cyrillic": "т", "latin": ["t"]},
    {"cyrillic": "у", "latin": ["u"]},
    {"cyrillic": "ұ", "latin": ["ū"]},
    {"cyrillic": "ү", "latin": ["ü"]},
    {"cyrillic": "ф", "latin": ["f"], "is_doubtful": true},
    {"cyrillic": "х", "latin": ["h"]},
    {"cyrillic": "һ", "latin": ["h"]},
    {"cyrillic": "ц", "latin": ["s", "ts"]},
    {"cyrillic": "ч", "latin": ["ch", "ş"]},
    {"cyrillic": "ш", "latin": ["ş"]},
    {"cyrillic": "щ", "latin": ["ş", "şş"]},
    {"cyrillic": "ъ", "latin": [""], "is_doubtful": true},
    {"cyrillic": "ы", "latin": ["y"]},
    {"cyrillic": "і", "latin": ["ı"]},
    {"cyrillic": "ь", "latin": [""], "is_doubtful": true},
    {"cyrillic": "э", "latin": ["e"], "is_doubtful": true},
    {"cyrillic": "ю", "latin": ["iu"]},
    {"cyrillic": "я", "latin": ["ia"]},
    {"cyrillic": "ия", "latin": ["ia"]}
  ],
  "capitals": [{"small": "i", "capital": "İ"}],
  "suffix_tables": [
    {"name": "plural", "suffixes": [
      {"cyrillic": "лар", "after": "аәеёиоөұүыіэюярйу"},
      {"cyrillic": "лер", "after": "аәеёиоөұүыіэюярйу"},
      {"cyrillic": "дар", "after": "лмнңжзь"},
      {"cyrillic": "дер", "after": "лмнңжзь"},
      {"cyrillic": "тар", "after": "кқпстфхцчшщбвгд"},
      {"cyrillic": "тер", "after": "кқпстфхцчшщбвгд"}
    ]},
    {"name": "possessive", "suffixes": [
      {"cyrillic": "м", "after": "аәеёиоөұүыіэюя"},
      {"cyrillic": "ң", "after": "аәеёиоөұүыіэюя"},
      {"cyrillic": "мыз", "after": "аәеёиоөұүыіэюя"},
      {"cyrillic": "міз", "after": "аәеёиоөұүыіэюя"},
      {"cyrillic": "ңыз", "after": "аәеёиоөұүыіэюя"},
      {"cyrillic": "ңіз", "after": "аәеёиоөұүыіэюя"},
      {"cyrillic": "сы", "after": "аәеёиоөұүыіэюя"},
      {"cyrillic": "сі", "after": "аәеёиоөұүыіэюя"},
      {"cyrillic": "ым", "after": "кқпстфхцчшщбвгдрйулмнңжз"},
      {"cyrillic": "ім", "after": "кқпстфхцчшщбвгдрйулмнңжз"},
      {"cyrillic": "ың", "after": "кқпстфхцчшщбвгдрйулмнңжз"},
      {"cyrillic": "ің", "after": "кқпстфхцчшщбвгдрйулмнңжз"},
      {"cyrillic": "ымыз", "after": "кқпстфхцчшщбвгдрйулмнңжз"},
      {"cyrillic": "іміз", "after": "кқпстфхцчшщбвгдрйулмнңжз"},
      {"cyrillic": "ыңыз", "after": "кқпстфхцчшщбвгдрйулмнңжз"},
      {"cyrillic": "іңіз", "after": "кқпстфхцчшщбвгдрйулмнңжз"},
      {"cyrillic": "ы", "after": "кқпстфхцчшщбвгдрйулмнңжз"},
      {"cyrillic": "і", "after": "кқпстфхцчшщбвгдрйулмнңжз"}
    ]},
    {"name": "case", "suffixes": [
      {"cyrillic": "ның", "after": "аәеёиоөұүыіэюямнң"},
      {"cyrillic": "нің", "after": "аәеёиоөұүыіэюямнң"},
      {"cyrillic": "дың", "after": "рйулжзь"},
      {"cyrillic": "дің", "after": "рйулжзь"},
      {"cyrillic": "тың", "after": "кқпстфхцчшщбвгд"},
      {"cyrillic": "тің", "after": "кқпстфхцчшщбвгд"},
      {"cyrillic": "қа", "after": "кқпстфхцчшщбвгд"},
      {"cyrillic": "ке", "after": "кқпстфхцчшщбвгд"},
      {"cyrillic": "ты", "after": "кқпстфхцчшщбвгд"},
      {"cyrillic": "ті", "after": "кқпстфхцчшщбвгд"},
      {"cyrillic": "та", "after": "кқпстфхцчшщбвгд"},
      {"cyrillic": "те", "after": "кқпстфхцчшщбвгд"},
      {"cyrillic": "тан", "after": "кқпстфхцчшщбвгд"},
      {"cyrillic": "тен", "after": "кқпстфхцчшщбвгд"},
      {"cyrillic": "пен", "after": "кқпстфхцчшщбвгд"},
      {"cyrillic": "ға", "after": "аәеёиоөұүыіэюярйулмнңжзь"},
      {"cyrillic": "ге", "after": "аәеёиоөұүыіэюярйулмнңжзь"},
      {"cyrillic": "да", "after": "аәеёиоөұүыіэюярйулмнңжзь"},
      {"cyrillic": "де", "after": "аәеёиоөұүыіэюярйулмнңжзь"},
      {"cyrillic": "а", "after": "мң"},
      {"cyrillic": "е", "after": "мң"},
      {"cyrillic": "на", "after": "ыі"},
      {"cyrillic": "не", "after": "ыі"},
      {"cyrillic": "нда", "after": "ыі"},
      {"cyrillic": "нде", "after": "ыі"},
      {"cyrillic": "н", "after": "ыі"},
      {"cyrillic": "ны", "after": "аәеёиоөұүыіэюя"},
      {"cyrillic": "ні", "after": "аәеёиоөұүыіэюя"},
      {"cyrillic": "ды", "after": "рйулмнңжзь"},
      {"cyrillic": "ді", "after": "рйулмнңжзь"},
      {"cyrillic": "дан", "after": "аәеёиоөұүыіэюярйулжзь"},
      {"cyrillic": "ден", "after": "аәеёиоөұүыіэюярйулжзь"},
      {"cyrillic": "нан", "after": "мнңыі"},
      {"cyrillic": "нен", "after": "мнңыі"},
      {"cyrillic": "мен", "after": "аәеёиоөұүыіэюярйулмнңь"},
      {"cyrillic": "бен", "after": "жз"}
    ]}
  ],
  "exceptions": [
    {"cyrillic": "компьютер", "latin": "kompiuter"},
    {"cyrillic": "Қазақстан", "latin": "Qazaqstan"}
  ]
}
