
126825720 9398 10 10 7711
