{
  "name": "Swahili, first verbs",
  "slots": [
    {
      "name": "who acts",
      "parts": [
        {"id": "I", "spelling": "ni", "meaning": "I"},
        {"id": "she", "spelling": "a", "meaning": "he or she"},
        {"id": "we", "spelling": "tu", "meaning": "we"},
        {"id": "they", "spelling": "wa", "meaning": "they"}
      ]
    },
    {
      "name": "when",
      "parts": [
        {"id": "now", "spelling": "na", "meaning": "present"},
        {"id": "past", "spelling": "li", "meaning": "past"},
        {"id": "future", "spelling": "ta", "meaning": "future"}
      ]
    },
    {
      "name": "upon whom",
      "parts": [
        {"id": "none", "spelling": "", "meaning": "no object"},
        {"id": "me", "spelling": "ni", "meaning": "me"},
        {"id": "you", "spelling": "ku", "meaning": "you"},
        {"id": "her", "spelling": "m", "meaning": "him or her"},
        {"id": "them", "spelling": "wa", "meaning": "them"}
      ]
    },
    {
      "name": "action",
      "parts": [
        {"id": "see", "spelling": "ona", "meaning": "see"},
        {"id": "like", "spelling": "penda", "meaning": "like"},
        {"id": "help", "spelling": "saidia", "meaning": "help"},
        {"id": "eat", "spelling": "la", "meaning": "eat", "is_doubtful": true}
      ]
    }
  ],
  "rules": [
    {
      "left_part": "her",
      "left": "m",
      "right": "o",
      "becomes": "mwo",
      "note": "The object m becomes mw before a vowel."
    }
  ]
}
