pupil Amina
press B 2 after lamp 1
