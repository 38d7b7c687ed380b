# She gets everything right.
pupil Amina
press B 2 after lamp 1
press A 1 after lamp 2
press B 3.5 after lamp 4

# His batteries are flat. He changes his mind, and then asks for the hint.
pupil Baraka
motor 85%
press A 1 after lamp 1
press C 4 after lamp 1
press D 3 after lamp 2
press A 2 after lamp 3
press A 5 after lamp 4

# Her toy runs fast. She presses at the last moment, then too late, and then not at all.
pupil Wanjiru
motor 105%
press B 5.999 after lamp 1
press A 6 after lamp 2
