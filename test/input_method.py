#!/usr/bin/env python3
"""An input method composes undisturbed in a full name, and its word is cut only when it's done."""
from chromium import Tab

FIELD = "document.querySelector('#name')"
TEXT_AND_CARET = f"[{FIELD}.value, {FIELD}.selectionEnd]"

with Tab() as tab:
    tab.visit("?workshop")
    tab.run(f"{FIELD}.focus()")
    tab.ask("Input.insertText", text="The old mill at dusk")
    tab.run(f"{FIELD}.setSelectionRange(4, 7)")
    for text, caret in [("あ", 1), ("あいうえお", 5), ("亜意うえお", 2)]:
        tab.ask("Input.imeSetComposition", text=text, selectionStart=caret, selectionEnd=caret)
        tab.wait_for(TEXT_AND_CARET, [f"The {text} mill at dusk", 4 + caret])
    tab.ask("Input.insertText", text="亜意うえお")
    tab.wait_for(TEXT_AND_CARET, ["The 亜意う mill at dusk", 7])
    tab.visit("?workshop")
    tab.wait_for(f"{FIELD}.value", "The 亜意う mill at dusk")
