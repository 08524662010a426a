part of link_model

proof fn chain_leads(links: [Link], file: Int, other: Int, steps: Steps) {
  require leads_within(links, file, other, steps.count)
  claim leads_to(links, file, other)
}

pub proof fn leads_to_itself(links: [Link], file: Int) { claim leads_to(links, file, file) }

pub proof fn leads_one_further(links: [Link], link: Link, other: Int) {
  require links.has(link), leads_to(links, link.supported, other)
  claim leads_to(links, link.supporter, other)

  prove every steps: Steps {
    if leads_within(links, link.supported, other, steps.count) {
      leads_to(links, link.supporter, other)
    }
  } by {
    chain_leads(links, link.supporter, other, Steps { count: max(steps.count, 0) + 1 })
  }
}

// Whether a supporter has a property whenever the file that it supports does.
pub spec fn passes_back(links: [Link], has: fn(Int) -> Bool) -> Bool {
  every link in links {
    if has(link.supported) { has(link.supporter) }
  }
}

proof fn passes_back_within(
  links: [Link],
  file: Int,
  other: Int,
  steps: Int,
  has: fn(Int) -> Bool,
) {
  require passes_back(links, has), has(other), leads_within(links, file, other, steps)
  decreases steps
  claim has(file)

  if file != other {
    prove every link in links {
      if leads_within(links, link.supported, other, steps - 1) { has(link.supported) }
    } by {
      passes_back_within(links, link.supported, other, steps - 1, has)
    }
  }
}

// This is induction on a chain of links.
pub proof fn passes_back_all_the_way(links: [Link], file: Int, other: Int, has: fn(Int) -> Bool) {
  require passes_back(links, has), has(other), leads_to(links, file, other)
  claim has(file)

  prove every steps: Steps {
    if leads_within(links, file, other, steps.count) { has(file) }
  } by {
    passes_back_within(links, file, other, steps.count, has)
  }
}

pub proof fn support_takes_links(links: [Link], file: Int, other: Int) {
  require supports(links, file, other)
  claim any link in links { link.supporter == file }
  claim any link in links { link.supported == other }

  passes_back_all_the_way(links, file, other, each => {
    each == other
      or (links.any(link => link.supporter == each) and links.any(link => link.supported == other))
  })
}

pub proof fn no_link_no_support(links: [Link], file: Int) {
  require every link in links { link.supporter != file }
  claim every other: Int { not supports(links, file, other) }
}

pub proof fn a_link_leads(links: [Link], link: Link) {
  require links.has(link)
  claim leads_to(links, link.supporter, link.supported)

  leads_one_further(links, link, link.supported)
}

pub proof fn support_carries_through(links: [Link], first: Int, second: Int, third: Int) {
  require leads_to(links, first, second), leads_to(links, second, third)
  claim leads_to(links, first, third)

  prove every link in links {
    if leads_to(links, link.supported, third) { leads_to(links, link.supporter, third) }
  } by {
    leads_one_further(links, link, third)
  }

  passes_back_all_the_way(links, first, second, each => leads_to(links, each, third))
}

pub proof fn kept_links_lead_as_far(file: Int, other: Int, links: [Link], others: [Link]) {
  require are_kept_from(file, links, others), leads_to(links, file, other)
  claim leads_to(others, file, other)

  prove every link in links {
    if leads_to(links, file, link.supporter) {
      leads_to(links, file, link.supported)
        and if leads_to(others, link.supported, other) { leads_to(others, link.supporter, other) }
    }
  } by {
    a_link_leads(links, link)  // So what leads to its supporter leads one file further.
    support_carries_through(links, file, link.supporter, link.supported)
  }

  passes_back_all_the_way(links, file, other, each => {
    not leads_to(links, file, each) or leads_to(others, each, other)
  })
}
