.question { width: min(32rem, calc(100vw - 2rem)); overflow-wrap: anywhere; }
