"""An upper bound on a list's length, by a maximum flow, for seasons too large to try every list."""


def most_crosses(flowers, may_cross):
    """Counts each cross once in each direction, with every flower used once on each side.

    That allows half crosses, so in some seasons no list reaches the bound. A list that does reach
    it is certainly the longest.
    """
    partners = {a: [b for b in flowers if may_cross(a, b)] for a in flowers}
    fathers = {mother: set() for mother in flowers}

    def place(father, tried):
        for mother in partners[father]:
            if father in fathers[mother] or mother in tried:
                continue
            tried.add(mother)
            if len(fathers[mother]) < flowers[mother] or free_a_flower(mother, tried):
                fathers[mother].add(father)
                return True
        return False

    def free_a_flower(mother, tried):
        for father in sorted(fathers[mother]):
            if place(father, tried):
                fathers[mother].remove(father)
                return True
        return False

    return sum(place(plant, set()) for plant in flowers for _ in range(flowers[plant])) // 2
