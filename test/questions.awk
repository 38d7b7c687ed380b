# Writes 100,000 questions to the file "questions", and to "pupils" a pupil who presses each button
# in turn at the last moment. With `fastest 100%`, each question takes 3 + 4 + 0.1 + 7 seconds.
BEGIN {
  print "pupil Amina" > "pupils"
  for (n = 1; n <= 100000; n++) {
    print "ask 3 Question " n "?\npause 4\nreply A 5 Right.\nreply BCD 1 Wrong." > "questions"
    print "say 2 Listen.\nhint BCD 4 Here is why." > "questions"
    print "press " substr("ABCD", n % 4 + 1, 1) " 3.999 after lamp " n > "pupils"
  }
}
