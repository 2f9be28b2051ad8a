R B G  scouts        b  stale marker     ?  blue could be here     x  remains
. 4 T  watched       - ^ t  remembered   ~  water

Tick 1. Red spots blue beyond the hill.
|            t . . . .                                                   |
|        t t t . . . .                                                   |
|      . t . . . . . 2 4                                                 |
|      . . . . . . 2 4 6 6                                               |
|    . . . . . . . 2 4 6 6 4                                             |
|    . . . . . . . . 2 4 4 2 .                                           |
|    . . . . . . R . . . . . B                                           |
|    . . . . . . . . . . . . .                                           |
|    t t . . . . . . . . t t t                                           |
|      t t . . . . . . t t                                               |
|        . . . . . . . .                                                 |

Tick 5. Red has backed off. A stale marker is left, in a growing region.
|            t . - - -                                                   |
|  . . t t t t . . . - -                                                 |
|. . . . t . . . . . 2 ^      ?                                          |
|. . . . . . . . . 2 4 ^ ^  ? ? ?                                        |
|. . . . . . . . . 2 4 6 ^?^? ? ? ?                                      |
|. . . . . . . . . . 2 4 ^?^?-? ? ? ?                                    |
|. . . . . R . . . . . . -?-?b? ? ? ? ?                                  |
|. . . . . . . . . . . . -?-?-? ? ? ?                                    |
|. . t t . . . . . . . . t?t?t? ? ?                                      |
|      t t . . . . . . t t  ? ? ?                                        |
|        . . . . . . . -      ?                                          |

Tick 14. From the hilltop, red sees the marker's cell empty.
|            t . . . . . . . . . ~ ~  ? ? ? ?                            |
|  - - t t t t?. . . . . . . . . . ~  ? ? ? ? ?                          |
|- - - - t - . . . . 2 4 4 2 . . . . ~  ? ? ? ? ?                        |
|- - - - - - . . . 2 4 6 6 4 2 . . . ~  ? ? ? ? ? ?                      |
|- - - - - - . . . 2 4 6 R 4 2 . . . .  ? ? ? ? ? ? ?                    |
|- - - - - - . . . . 2 4 4 2 . . . . .  ? ? ? ? ? ? ? ?                  |
|- - - - - - . . . . . . . . . . . . .  ? ? ? ? ? ? ? ? ?                |
|- - - - - - - . . . . . . . . . . . -? ? ? ? ? ? ? ? ?                  |
|- - t t - - - . . . . . t?t?t?. . .  ? ? ? ? ? ? ? ?                    |
|      t t - - - . . . t?t?t?t?t?. -? ? ? ? ? ? ? ?                      |
|        - - - - - - . -?t?t?t? ? ? ? ? ? ? ? ? ?                        |

Tick 22. Red allies with green, whose lookout has blue in sight.
|            t . . . . . . . . . ~ ~                 t t t . . . . . . . |
|  - - t t t t . . . . . . . . . . ~               t t t t . . 2 2 . . . |
|- - - - t - . . . . 2 4 4 2 . . . . ~         . . . t . . . 2 4 4 2 . . |
|- - - - - - . . . 2 4 6 6 4 2 . . . ~         . . . . . . 2 4 6 6 4 2 . |
|- - - - - - . . . 2 4 6 R 4 2 . . . .         . . . . . . 2 4 G 6 4 2 . |
|- - - - - - . . . . 2 4 4 2 . . . . .         . . . . . . . 2 4 4 2 . . |
|- - - - - - . . . . . . . . . . . . .         . . . . . B . . 2 2 . . . |
|- - - - - - - . . . . . . . . . . . -           . . . . . . . . . . . . |
|- - t t - - - . . . . . t t t . . .             . . . t t . . . . . . . |
|      t t - - - . . . t t t t t . -               . t t t t . . . . . . |
|        - - - - - - . - t t t                         t t . . . . . . . |

Tick 30. Blue has fallen among the trees. Red doesn't know, so the region still grows.
|            t - - - - - - - - - ~ ~ ~ . . - - -     t t t . . . . . . . |
|  - - t t t t - - - - - - - . . . ~ ~ . . . . -   t t t t . . 2 2 . . . |
|- - - - t - - - - - ^ ^ ^ 2 . . . . ~ ~ . . . . . . t . . . 2 4 4 2 . . |
|- - - - - - - - - ^ ^ ^ ^ 4 2 . . . ~ ~ . . . . . . . . . 2 4 6 6 4 2 . |
|- - - - - - - - - ^ ^ ^ 6 4 2 . . . . ~ ~ . . . . . . . . 2 4 G 6 4 2 . |
|- - - - - - - - - - ^ ^ 4 2 . . . . . ~ ~ . . . . . . . . . 2 4 4 2 . . |
|- - - - - - - - - - - - . . . . . . R . . . . . . . . . . . . 2 2 . . . |
|- - - - - - - - - - - - . . . . . . . ~ ~ . . . . . . . . . . . . . . . |
|- - t t - - - - - - - - t t t . . . . ~ ~ ~ . . . . . t?t?. . . . . . . |
|      t t - - - - - - t t t t t . . . . ~ ~ ~ .   . t?t?t?t?. . . . . . |
|        - - - - - - - - t t t . . . . . . ~ ~ ~  ? ? ?t?t?. . . . . . . |

Tick 40. At the edge of the wood, red finds blue's remains.
|            t - - - - - - - - - ~ ~ ~ - - - - - - - t t t . . . . . . . |
|  - - t t t t - - - - - - - - - - ~ ~ - - - - - - t t t t . . 2 2 . . . |
|- - - - t - - - - - ^ ^ ^ ^ - - - - ~ ~ - - - . . . t . . . 2 4 4 2 . . |
|- - - - - - - - - ^ ^ ^ ^ ^ ^ - - - ~ ~ - - . . . . . . . 2 4 6 6 4 2 . |
|- - - - - - - - - ^ ^ ^ ^ ^ ^ - - - - ~ ~ . . . . . . . . 2 4 G 6 4 2 . |
|- - - - - - - - - - ^ ^ ^ ^ - - - - - ~ ~ . . . . . . . . . 2 4 4 2 . . |
|- - - - - - - - - - - - - - - - - - - - . . . . . . . . . . . 2 2 . . . |
|- - - - - - - - - - - - - - - - - - - ~ ~ . . . . . . . . . . . . . . . |
|- - t t - - - - - - - - t t t - - - - ~ ~ ~ . . . . R T t . . . . . . . |
|      t t - - - - - - t t t t t - - - - ~ ~ ~ . . . T x t t . . . . . . |
|        - - - - - - - - t t t - - - - - . ~ ~ ~ . - - t t . . . . . . . |
