/* A tab or a space may be what's wrong with a line. */
samp { white-space: pre-wrap }
