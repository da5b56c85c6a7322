# shapes

Turns a column of strings into a few readable format masks, and lists the values that fit none.
