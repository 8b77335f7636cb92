# Makes the operations of cubic supercells. supercells.py imports this, and large.sh runs it with
# python3. It isn't a test, so it has no #! line.
import sys
from itertools import permutations, product


# Returns each of the cube's 48 rotations and reflections with each shift, which is in twelfths.
def cubic_operations(shifts):
    return [
        ",".join(f"{sign}{axis}+{n}/12" for sign, axis, n in zip(signs, axes, shift))
        for axes, shift, signs in product(permutations("xyz"), shifts, product("+-", repeat=3))
    ]


# Prints them for every shift whose components are among the arguments.
if __name__ == "__main__":
    print("\n".join(cubic_operations(product(sys.argv[1:], repeat=3))))
