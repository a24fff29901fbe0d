# The council is split down the middle.
vote: How often should we release?
options: monthly, quarterly, discuss
ann: monthly > quarterly > discuss
bo: monthly > quarterly > discuss
cy: quarterly > monthly > discuss
dee: quarterly > discuss > monthly
