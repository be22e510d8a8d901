# French AZERTY, as on a PC. The dead keys ^, ¨, ~ and ` type nothing by themselves.
# key          plain  Shift  AltGr
Backquote      ²
Digit1         &      1
Digit2         é      2
Digit3         "      3      #
Digit4         '      4      {
Digit5         (      5      [
Digit6         -      6      |
Digit7         è      7
Digit8         _      8      \
Digit9         ç      9      ^
Digit0         à      0      @
Minus          )      °      ]
Equal          =      +      }
KeyQ           a      A
KeyW           z      Z
KeyE           e      E      €
KeyR           r      R
KeyT           t      T
KeyY           y      Y
KeyU           u      U
KeyI           i      I
KeyO           o      O
KeyP           p      P
BracketLeft    none   none
BracketRight   $      £      ¤
Backslash      *      µ
KeyA           q      Q
KeyS           s      S
KeyD           d      D
KeyF           f      F
KeyG           g      G
KeyH           h      H
KeyJ           j      J
KeyK           k      K
KeyL           l      L
Semicolon      m      M
Quote          ù      %
KeyZ           w      W
KeyX           x      X
KeyC           c      C
KeyV           v      V
KeyB           b      B
KeyN           n      N
KeyM           ,      ?
Comma          ;      .
Period         :      /
Slash          !      §
IntlBackslash  <      >
