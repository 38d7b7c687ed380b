ask 4 What is seven times eight? A, 54. B, 56. C, 64. D, 78.
pause 5
reply B 1 Yes!
reply ACD 3 Not quite. It is fifty-six.
say 1 Kwaheri!
