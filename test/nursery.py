"""Makes up a breeding program, in which each generation's best plants are the next one's parents."""
import datetime
import random


def plants_csv(seed, founders, generations, per_generation, candidates):
    """Returns a plants file whose youngest `candidates` plants are in flower."""
    rng = random.Random(seed)
    plants = [(f"Founder-{n + 1}", "", "", rng.gauss(5, 1)) for n in range(founders)]
    latest = plants
    for generation in range(1, generations + 1):
        parents = sorted(latest, key=lambda plant: -plant[3])[: max(founders, len(latest) // 4)]
        latest = []
        while len(latest) < per_generation:
            mother, father = rng.sample(parents, 2)
            for _ in range(4):
                score = rng.gauss((mother[3] + father[3]) / 2, 0.6)
                latest.append((f"G{generation}-{len(latest) + 1:02}", mother[0], father[0], score))
        plants += latest

    lines = ["name,mother,father,score,first_flower,last_flower,flowers"]
    for at, (name, mother, father, score) in enumerate(plants):
        first = datetime.date(2027, 3, 1) + datetime.timedelta(rng.randrange(30))
        last = first + datetime.timedelta(rng.randrange(7, 21))
        this_season = f"{score:.2f},{first},{last},{rng.randint(1, 6)}"
        is_candidate = at >= len(plants) - candidates
        lines.append(f"{name},{mother},{father},{this_season if is_candidate else ',,,'}")
    return "\n".join(lines) + "\n"
