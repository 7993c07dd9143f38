# Translator's Working Meter

A full-screen work clock that shows what each translation job is really paying per hour.
