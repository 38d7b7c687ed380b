# Every length is in seconds.
say 4.5 Karibu! When my lamp shines, press a button to answer.

# One try, with a different reply for each mistake.
ask 9 A mango costs 15 shillings. What do four cost? A, 45. B, 60. C, 19. D, 75.
pause 6
reply B 2 Vizuri sana! Sixty shillings.
reply A 3.5 That buys only three. Four cost sixty.
reply C 5 You added fifteen and four. Multiply them to get sixty.
reply D 3.5 That would buy five. Four cost sixty.

# Two tries. The shared passage comes at a different place on each track.
ask 9 Which lake is Kisumu on? A, Victoria. B, Turkana. C, Naivasha. D for a hint.
pause 5
reply A 5.5 Hongera! You know your map. Keep your button down.
reply BC 1.5 Not that one.
reply D 1 Here it comes.
say 3.5 Kisumu's market sells tilapia from its lake.
hint B 4.5 Turkana is in the dry north. Look west, and try again.
hint CD 4.5 Uganda and Tanzania share it. Try again.
pause 4
reply A 2.5 Yes, it is Lake Victoria.
reply BCD 3.5 It is Victoria, Africa's largest lake.

ask 8.5 You pay 100 shillings for 65 of sukuma. Is your change A, 45, or B, 35?
pause 6
reply B 2.5 Thirty-five. Nobody will cheat you!
reply A 4.5 Sixty-five and forty-five is too much. It is thirty-five.
reply CD 4 That was not a choice. It is B, thirty-five.
say 3 Kwaheri! Rewind me for a friend.
