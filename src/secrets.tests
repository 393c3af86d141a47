// Each test plays a scene twice, changing only a secret, and fails if any route then sends an
// outsider something different. That includes routes that are added later.
import calls
import server/scenarios
import server/two_worlds
import ./applications
import ./main { play }
import ./outcomes
import ./people
import ./threads
import ./ties
import ./track_record
import ./votes
import ./support/accounts { id_of }
import ./support/committee { Committee, convene }
import ./support/steps {
  all_vote, change_minimum, close_thread, declaration, declare, edit_of, motion, open,
  organization_id, seen_stage,
}

test "whatever their role, someone who is shut out learns nothing but the title" with scenarios {
  set_time_limit(10m)
  two_worlds.run(play, worlds => {
    Committee { secretary, ann, bo, dee, meals, .. } = convene()
    secretary.send(Server.people.set_role(id_of("Bo"), :chair))
    ann.send(Server.threads.post(meals, "Fund it."))
    for person in [ann, dee, secretary] { declare(person, "Food Bank") }
    change = edit_of(bo, meals, it => {
      it.applicant_id = organization_id(bo, "Choir")
      it.partner_ids = [organization_id(bo, "Food Bank")]
      it.amount = 1
      it.summary = "Less."
    })

    _ = worlds.secretly(owner: bo, outsiders: [ann, dee, secretary], () => {
      bo.send(Server.threads.post(meals, "Now that they've gone…"))
      _ = bo.send(Server.applications.update(meals, change))
      bo.post_call(Server.outcomes.close(seen_stage(bo, meals), :withdrawn))
    })

    // The refusal mustn't say that the application has changed, or that its thread is closed.
    _ = dee.post_call(Server.applications.update(meals, change))
    _ = ann.post_call(Server.threads.post(meals, "Hello?"))
  })
}

test "nor do they learn who changed the minimum, or of a tie after a closing" with scenarios {
  set_time_limit(10m)
  two_worlds.run(play, worlds => {
    Committee { secretary, ann, dee, meals, .. } = convene()
    _ = open(secretary, "Night nurse", "Clinic")
    close_thread(dee, meals, :referred)
    declare(ann, "Clinic")
    declaring = Server.ties.declare(declaration(dee, "Food Bank"))
    _ = worlds.secretly(owner: dee, outsiders: [ann], () => {
      for minimum in [2, 3] { change_minimum(dee, minimum) }
      dee.post_call(declaring)
    })
  })
}

test "nor do they learn anything of a vote, even one that they called or voted in" with scenarios {
  set_time_limit(10m)
  two_worlds.run(play, worlds => {
    Committee { secretary, ann, bo, dee, meals, .. } = convene()
    change_minimum(dee, 1)
    secretary.send(Server.people.set_role(id_of("Bo"), :chair))
    dee.send(Server.votes.call(meals, 10_000, 0))
    all_vote([ann], meals, :yes)
    (seen, stage) = (motion(ann, meals), seen_stage(dee, meals))
    for person in [ann, dee] { declare(person, "Food Bank") }

    // In one world the vote is still under way, and in the other a second has made an award.
    _ = worlds.secretly(owner: bo, outsiders: [ann, dee], () => {
      bo.send(Server.votes.cancel(seen))
      bo.send(Server.votes.call(meals, 8_000, 0))
      all_vote([bo], meals, :yes)
      bo.post_call(Server.outcomes.end_vote(seen_stage(bo, meals)))
    })

    for person in [ann, dee] {
      _ = person.post_call(Server.votes.cast(seen, :no))
      _ = person.post_call(Server.votes.cancel(seen))
      _ = person.post_call(Server.votes.call(meals, 99_000, 0))
      _ = person.post_call(Server.outcomes.end_vote(stage))
    }
  })
}

test "nor does another thread tell them whose it is, or what it was given" with scenarios {
  set_time_limit(10m)
  two_worlds.run(play, worlds => {
    Committee { secretary, ann, bo, dee, meals, .. } = convene()
    others = [open(secretary, "Van", "Food Bank"), open(secretary, "Concert", "Choir")]
    change_minimum(dee, 1)
    stage = seen_stage(ann, meals)
    declare(ann, "Clinic")
    moving = edit_of(dee, meals, it => it.applicant_id = organization_id(dee, "Choir"))

    // In one world it's the Food Bank's and open, and in the other it's the Choir's, with an award.
    _ = worlds.secretly(owner: dee, outsiders: [ann], () => {
      _ = dee.send(Server.applications.update(meals, moving))
      dee.send(Server.votes.call(meals, 8_000, 0))
      all_vote([bo], meals, :yes)
      dee.post_call(Server.outcomes.end_vote(seen_stage(dee, meals)))
    })

    for id in others[..] + [meals] { _ = ann.post_call(Server.track_record.for_thread(id)) }
    _ = ann.post_call(Server.outcomes.close(stage, :withdrawn))
  })
}

test "a member can't tell what kind of tie another has, or read its note" with scenarios {
  set_time_limit(10m)
  two_worlds.run(play, worlds => {
    Committee { ann, bo, meals, .. } = convene()
    ann.send(Server.threads.post(meals, "Fund it."))
    plain = declaration(ann, "Clinic")
    personal = ties.Declaration { ..plain, nature: :family, note: "My son is a patient." }
    _ = worlds.secretly_either(
      owner: ann,
      outsiders: [bo],
      () => ann.post_call(Server.ties.declare(plain)),
      () => ann.post_call(Server.ties.declare(personal)),
    )
  })
}

test "a member can't tell that another has a tie that no application touches" with scenarios {
  set_time_limit(10m)
  two_worlds.run(play, worlds => {
    Committee { ann, bo, meals, .. } = convene()
    ann.send(Server.threads.post(meals, "Fund it."))
    declaring = Server.ties.declare(declaration(ann, "Choir"))
    _ = worlds.secretly(owner: ann, outsiders: [bo], () => ann.post_call(declaring))
  })
}
