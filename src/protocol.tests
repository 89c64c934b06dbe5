fn advice_for(line: Str) -> Text {
  _ = parse(line) catch refusal { return refusal.advice }
  "accepted"
}

test "a bad kit is told what to mend" {
  good = "KIT a usable_ah=30 panel_a=2.8 daily_ah=9"
  for (line, advice) in [
    ("KIT a/b", "a name is 1 to 64 letters, digits, dots, - or _"),
    ("KIT a usable_ah=30 daily_ah=9", "panel_a is needed"),
    ("KIT a usable_ah=2001", "usable_ah must be 0.001 to 2000"),
    ("KIT a usable_ah=1 panel_a=-1", "panel_a must be 0.001 to 100"),
    ("KIT a usable_ah=3O", "usable_ah must be a number with at most 3 decimals"),
    ("KIT a usable_ah=0 panel_a=1 daily_ah=1", "usable_ah, panel_a and daily_ah must be over 0"),
    ("KIT a 30", "write each setting as name=number"),
  ] {
    expect advice_for(line) == advice
  }

  expect advice_for(good) == "accepted"
  expect advice_for("{good} daily_ah=9") == "daily_ah is given twice"
  expect advice_for("{good} color=9").starts_with("the settings are usable_ah, panel_a,")
  expect advice_for("{good} full_v=101") == "full_v must be 1 to 100"
  expect advice_for("{good} cutoff_v=12.6").starts_with("the voltages must rise")
  expect advice_for("{good} gap_min=61") == "gap_min must be a whole number from 1 to 60"
  expect advice_for("{good} idle_a={each("-0.001", "1.001")}") == "idle_a must be 0 to 1"
}

test "no setting makes the parser panic" (setting: Setting, value: Text) {
  _ = advice_for("KIT a {setting.name}={value} usable_ah=30 panel_a=2.8 daily_ah=9")
  _ = advice_for("KIT a usable_ah={value} panel_a={value} daily_ah={value}")
}
