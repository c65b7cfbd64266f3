# slots

A row of numbered slots with meaningful vacancies, where placing an item on a taken slot nudges its
neighbors only as far as the nearest usable gap.
