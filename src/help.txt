Type the key in the top row, then each pupil's row. It's saved as you go.

A to E       an answer               Ctrl-A  accept a second answer
Space or -   left blank, or spoilt   Ctrl-W  withdraw or restore a question
Enter        on to the next pupil    Ctrl-F  go to the next flagged question
Backspace    take back a letter      Ctrl-E  export review.txt
Delete       empty a cell            Ctrl-D  remove a row, or a key's question
Arrows, Home, End, Page Up and Down  Ctrl-Z  undo, and Ctrl-Y to redo
             move about              Ctrl-Q  quit

Wrong answers are in lower case. "Was" is the mark before second answers and
withdrawals. Under a question, 9|2 means 9 of the strongest and 2 of the
weakest: the top and bottom 27% on the other questions. Ties stay together.

KEY?  Most of the strongest chose the same other letter. Needs 20 responses.
trap  Misleading: a wrong letter drew many pupils, or the weakest did better
      and at least two of the strongest missed it.
easy  Nine in ten got it right.
hard  Fewer than one in four got it right.
out   Withdrawn.
A flag is a reason to reread the question. Nothing is changed for you.
